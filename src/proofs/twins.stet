// Why a player can't tell a call of the creature's from a friend's own speech.
part of night

// Plays any turn on which the creature calls, and then the same moment with the voice's owner in
// the creature's room, really saying those words. Anyone who wasn't standing with the owner is told
// just the same, and then sees the same room and charm. Later speech draws its lost words alike
// too.
pub fn a_call_passes_for_speech(night: Night, at: Size, now: Duration) -> ProofOnly<Bool> {
  require night.entries.is_empty() and at < night.players.size
  require night.is_only_one_named(night.players[at].name)
  claim result

  listener = night.players[at]
  var faked = copy night
  faked.advance(now)
  some(:faked(fake)) = faked.entries.last()?.event else return proof_only(true)
  if night.is_in(fake.voice, listener.room) { return proof_only(true) }
  prove faked.has_only_called(night)

  var real = copy night
  real.players.retain(player => player.name != fake.voice)
  real.players.push(Player { name: fake.voice, room: fake.room })
  prove real.players.has(listener) and real.is_only_one_named(listener.name)
  proof same_company(night.players, Player { name: fake.voice, room: fake.room }, listener)
  prove real.view(listener) == night.view(listener)
  spec moved = real
  words = fake.speech.words.map(word => word.text)
  real.act(fake.voice, :speak(fake.speech.volume, words), now) catch _ { return proof_only(false) }
  prove real.has_only_spoken(moved)
  prove real.entries.first()?.event is some(:spoke(said))
    and said.room == fake.room
    and said.voice == fake.voice
  prove real.entries.first()?.event is some(:spoke(said))
    and drawn(said.speech, night.rng) == drawn(fake.speech, night.rng)
  prove real.entries.first()?.event == Event.spoke(fake)
  prove real.has_sounded(moved, fake, is_fake: false)
  prove notices_to(listener.name, real.entries) == hearing_of(night.plan, fake, listener)
  prove faked.view(listener) == real.view(listener)
  proof_only(
    notices_to(listener.name, faked.entries) == notices_to(listener.name, real.entries)
      and faked.view(listener) == real.view(listener)
      and faked.charm == real.charm
      and identical(faked.rng, real.rng)
  )
}

// A fake that reaches a player is just what they'd get if their friend had really said it there.
// This adds those whom a_call_passes_for_speech leaves out: the voice's owner, and anyone who
// stands with them. So the owner, who would get `said` for real speech, is never sent a fake. It
// also holds for any utterance, whether or not the creature would choose it.
pub proof fn fakes_pass_for_real(night: Night, at: Size, utterance: Utterance) {
  require at < night.players.size
  claim if night.perceive(night.players[at], :faked(utterance)) is some(notice) {
    notice is :hear(_) and night.perceive(night.players[at], :spoke(utterance)) == notice
  }
}

spec fn hearing_of(plan: Plan, utterance: Utterance, player: Player) -> [Notice] {
  if earshot.hear(plan, utterance, player.room) is some(hearing) { [:hear(hearing)] } else { [] }
}

// Nothing that a player can see has changed, and listeners were told only what they heard of this.
spec fn Night.has_sounded(self, before: Night, utterance: Utterance, is_fake: Bool) -> Bool {
  @plan == before.plan
    and @players == before.players
    and @lamp == before.lamp
    and @creature.room == before.creature.room
    and every player in @players {
      if @is_only_one_named(player.name)
          and player.name != utterance.voice
          and not (is_fake and @is_in(utterance.voice, player.room)) {
        notices_to(player.name, @entries) == hearing_of(@plan, utterance, player)
      }
    }
}

// If it made a call, that's all that happened, and its lost words were drawn as any speech's are.
spec fn Night.has_only_called(self, before: Night) -> Bool {
  if @entries.last()?.event is some(:faked(fake)) {
    fake.room == @creature.room
      and @has_sounded(before, fake, is_fake: true)
      and identical(drawn(fake.speech, before.rng), (fake.speech, @rng))
  }
}

spec fn Night.has_only_spoken(self, before: Night) -> Bool {
  @entries.first()?.event is some(:spoke(said))
    and @has_sounded(before, said, is_fake: false)
    and identical(drawn(said.speech, before.rng), (said.speech, @rng))
}

// The same words at the same volume, with their needs drawn afresh from this generator.
fn drawn(said: Speech, take rng: Rng) -> (Speech, Rng) {
  again = Speech(said.words.map(word => word.text), said.volume, edit rng)
  (again, rng)
}

// Moving a player between two other rooms doesn't change who is with this one.
proof fn same_company(players: [Player], moved: Player, one: Player) {
  require moved.room != one.room
  require every player in players { player.name != moved.name or player.room != one.room }
  claim (players.filter(player => player.name != moved.name) + [moved]).filter(
    other => other.room == one.room and other.name != one.name
  ) == players.filter(other => other.room == one.room and other.name != one.name)

  if not players.is_empty() { same_company(players[..players.size - 1], moved, one) }
}
