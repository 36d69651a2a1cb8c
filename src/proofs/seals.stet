// What it means for seals and charms to keep their rules.
part of night

// This player is in the mirror's room, and nobody else is.
spec fn Night.is_alone_with_mirror(self, name: Name) -> Bool {
  @mirror_route.first() is some(room)
    and @players.count(player => player.room == room) == 1
    and any player in @players { player.name == name and player.room == room }
}

// A live charm's reader is alone with the mirror, or else is the last in the night. If no charm is
// alive, nobody is waiting for one.
spec fn Night.is_charm_settled(self) -> Bool {
  match @charm {
    some(alive) => @is_alone_with_mirror(alive.reader)
      or (@players.size == 1 and @players[0].name == alive.reader)
    none => every player in @players { not @is_alone_with_mirror(player.name) }
  }
}

// A player at a sealed lamp is chanting the live charm.
spec fn Night.is_true_chant(self, name: Name, action: Action) -> Bool {
  action is :chant(words)
    and @players.first_where(player => player.name == name)?.room == @lamp
    and not @mirror_route.is_empty()
    and @is_live_charm(words)
}

spec fn Night.is_live_charm(self, words: [Text]) -> Bool {
  @charm is some(alive) and words.map(word => word.lower_ascii()) == alive.words
}

// A charm is added to this as it's read, and taken off again whether it's alive, spent or dead. So
// while this stays the same, no charm is spent twice, comes back to life or dies unrecorded.
spec fn Night.charms_unaccounted(self) -> Int {
  @entries.count(entry => entry.event is :charmed(_))
    - unsealings_in(@entries)
    - @entries.count(entry => entry.event is :faded(_))
    - if @charm is none { 0 } else { 1 }
}

// No charm has gone astray, and the live one is the same as before or has just been read.
spec fn Night.keeps_charm_rules(self, before: Night) -> Bool {
  @charms_unaccounted() == before.charms_unaccounted()
    and if before.is_charm_settled() { @is_charm_settled() }
    and if @charm is some(alive) and before.charm != alive {
      @entries.last()?.event == Event.charmed(alive)
    }
}

// Voices aside, the letter holds no charm but one that its addressee has just read.
spec fn keeps_charm_secret(event: Event, letter: Letter) -> Bool {
  match letter.notice {
    :charm(words) => event is :charmed(fresh) and fresh.reader == letter.to and fresh.words == words
    :view(view) => view.charm is none
    else => true
  }
}

// Plays any chant that isn't refused, and a shout of the same words. All that the shout brings, the
// chant brings first, and they leave the creature just the same.
pub fn a_chant_is_a_shout(
  night: Night,
  name: Name,
  words: List<Text>,
  now: Duration,
) -> ProofOnly<Bool> {
  claim result

  var chanted = copy night, shouted = copy night
  chanted.act(name, :chant(words), now) catch _ { return proof_only(true) }
  shouted.act(name, :speak(:shout, words), now) catch _ { return proof_only(false) }
  proof_only(
    shouted.entries.is_prefix_of(chanted.entries)
      and identical(chanted.creature, shouted.creature)
      and identical(chanted.phrasebook, shouted.phrasebook)
      and identical(chanted.rng, shouted.rng)
  )
}
