// The rules of one night. The players wake apart, and escape if they break the lamp's seals and
// all gather there. Nothing here waits or reads a clock: the caller passes the time, and collects
// what happened. The terms that its claims use, and its longer proofs, are in these parts.
part proofs/common, proofs/voices, proofs/doors, proofs/seals, proofs/twins

import random { Rng }
import ./charm { Charm }
import ./creature { Creature }
import ./earshot
import ./event { Ending, Entry, Event, Hearing, Letter, Notice, Seals, Utterance, View }
import ./lure { Lure, Target }
import ./phrasebook { Phrasebook }
import ./mirror { SealCount }
import ./names { Name }
import ./plan { Door, DoorwayId, Plan, RoomId }
import ./refusal { Refusal }
import ./sound { Volume }
import ./speech { Speech }

pub type Action =
  | go(doorway: Name)
  | open(doorway: Name)
  | close(doorway: Name)
  | speak(volume: Volume, words: List<Text>)
  | chant(words: List<Text>)

// How long a player has to get away once they're alone with the creature.
const time_to_flee = creature.shortest_pause

type Player {
  name: Name,
  room: RoomId,
  last_parting: Duration = 0s,  // when they last left a room, or a friend left theirs
}

pub type Night {
  pub readonly plan: Plan,
  lamp: RoomId,
  // a room for each seal that's left, with the mirror in the first
  mirror_route: List<RoomId> = [],
  players: List<Player>,  // those who are still in the house
  creature: Creature,
  phrasebook: Phrasebook = Phrasebook(),
  charm: Charm? = none,  // the one that's alive
  rng: Rng,
  charm_rng: Rng,  // apart from rng, so that charms don't change which words are lost
  length: Duration,
  now: Duration = 0s,
  pub readonly entries: List<Entry> = [],  // what has happened since the last `take_entries`
}
  // The creature repeats only words that it heard.
  claim every entry in @entries { is_honest(@phrasebook.overheard, entry.event) }

  // Every voice that a player hears is on record as a friend's or a fake, and stays on record.
  claim every entry in @entries {
    every letter in entry.letters {
      if letter.notice is :hear(_) { entry.event is :spoke(_) | :faked(_) }
    }
  }
  claim every method except [take_entries] { (old @entries).is_prefix_of(@entries) }

  // A charm is sent to nobody but its reader.
  claim every entry in @entries {
    every letter in entry.letters { keeps_charm_secret(entry.event, letter) }
  }

// Players share a room only if there are too few to go around.
pub fn Night.new(
  take plan: Plan,
  names: [Name],
  length: Duration,
  seals: SealCount,
  seed: Int,
) -> Night {
  claim result.phrasebook.overheard.is_empty() and result.creature.lured.is_empty()
  claim fakes_in(result.entries) == 0 and speeches_in(result.entries) == 0
  claim result.mirror_route.size == seals
  claim result.is_charm_settled() and result.charms_unaccounted() == 0

  var rng = random.new(seed), rooms = List<RoomId>.filled_by(plan.rooms.size, room => room)
  rng.shuffle(edit rooms)
  (lamp, lair, beds) = (rooms[0], rooms[1], rooms[2..])
  players = List.filled_by(names.size, i => Player { name: names[i], room: beds[i % beds.size] })
  mirror_route = mirror.route(plan, lamp, seals)

  var night = Night {
    plan,
    lamp,
    mirror_route,
    players,
    creature: Creature(lair, seed),
    rng,
    charm_rng: random.stream(seed, 2),
    length,
  }

  night.record(:lit(lamp))
  night.record(:creature_woke(lair))
  for player in copy night.players {
    invariant night.charms_unaccounted() == 0
    invariant fakes_in(night.entries) == 0 and speeches_in(night.entries) == 0

    night.record(:woke(player.name, player.room))
  }

  if night.mirror_room() is some(room) { night.record(:mirror_hung(room)) }
  prove night.charms_unaccounted() == 0  // This spares the prover a long search.
  night.settle_charm()
  night
}

pub fn Night.take_entries(edit self) -> List<Entry> {
  claim result == old @entries and identical(self, (old self).without_entries())

  replace(edit @entries, [])
}

pub spec fn Night.without_entries(self) -> Night { Night { ..self, entries: [] } }

pub fn Night.ending(self) -> Ending? {
  // The party escapes by being at an unsealed lamp before dawn, and no night outlasts its dawn.
  claim (result is some(:escaped(_)))
    == (@now < @length
      and @mirror_route.is_empty()
      and not @players.is_empty()
      and every one in @players { one.room == @lamp })
  claim if @now >= @length { result is not none }

  if @players.is_empty() { return :nobody_left }
  if @now >= @length { return :dawn }
  if @seals() is not none or @players.any(player => player.room != @lamp) { return none }
  :escaped(@players.map(player => player.name))
}

pub fn Night.held_bytes(self) -> Int { @plan.held_bytes() + @phrasebook.held_bytes() }

// When something will next happen by itself.
pub fn Night.next_due(self) -> Duration { min(@length, @creature.next_turn) }

pub fn Night.advance(edit self, now: Duration) {
  claim @now == now
  claim @phrasebook.overheard == old @phrasebook.overheard

  // Once dawn has come, the creature takes nobody.
  claim if now >= @length { @players.size == old @players.size }

  // It has lured just those who were sent its latest call.
  claim if (old @entries).is_empty() { @has_lured_its_hearers(old self) }

  // Nothing that the creature does is put down to a player.
  claim speeches_in(@entries) == speeches_in(old @entries)

  // It breaks no seal, and changes no charm except by taking a player.
  claim @mirror_route == old @mirror_route and @keeps_charm_rules(old self)
  claim if @players == old @players { @charm == old @charm }

  @now = now
  if @creature.next_turn <= now < @length { @take_creature_turn() }
}

pub fn Night.has_player(self, name: Name) -> Bool { @players.any(player => player.name == name) }

pub fn Night.look(self, name: Name) -> View fails Refusal {
  // Only its reader is shown the charm.
  claim if succeeds {
    result.charm == if @charm?.reader == name { @charm?.words } else { none }
  }

  var view = @view(@players[@find_player(name)])
  if @charm is some(alive) and alive.reader == name { view.charm = alive.words }
  view
}

pub fn Night.act(edit self, name: Name, action: Action, now: Duration) fails Refusal {
  claim if succeeds { @now == now }
  claim if succeeds and action.voiced() is not none {
    @entries.get(old @entries.size)?.event is some(:spoke(said)) and @has_overheard(old self, said)
  } else {
    @phrasebook.overheard == old @phrasebook.overheard
  }

  // Once dawn has come, the creature takes nobody.
  claim if now >= @length { @players.size == old @players.size }

  // Nobody is taken at once but a player who was lured, and only while the creature waits.
  claim @creature.lured == old @creature.lured
  claim every player in old @players {
    (any later in @players { later.name == player.name })
      or (player.name == name and @creature.lured.has(name) and (old @creature).is_waiting(now))
  }

  // Nothing that a player does is put down to the creature, and they speak only when they ask to.
  claim fakes_in(@entries) == fakes_in(old @entries)
  claim speeches_in(@entries)
    == speeches_in(old @entries) + if succeeds and action.voiced() is not none { 1 } else { 0 }

  // A player who is still in the house can always speak.
  claim if action is :speak(_, _) {
    succeeds == (old @players).any(player => player.name == name)
  }

  // A player's words sound in their own name, from the room where they stand.
  claim if succeeds and action.voiced() is some((volume, words)) {
    @entries.get(old @entries.size)?.event is some(:spoke(said))
      and said.voice == name
      and @is_in(name, said.room)
      and said.speech.volume == volume
      and said.speech.words.map(word => word.text) == words
  }

  claim if succeeds and action is :speak(_, _) and (old @entries).is_empty() {
    @has_only_spoken(old self)
  }

  // One seal breaks if a player at the lamp chants the live charm, and otherwise none does.
  spec broken = if (old self).is_true_chant(name, action) { 1 } else { 0 }
  claim @mirror_route == (old @mirror_route)[broken..]
  claim unsealings_in(@entries) == unsealings_in(old @entries) + broken
  claim @keeps_charm_rules(old self)
  claim if fails or action is not :go(_) | :chant(_) { @charm == old @charm }

  at = @find_player(name)
  room = @players[at].room
  @now = now
  match action {
    :go(doorway) => @go(at, @find_doorway(room, doorway))
    :open(doorway) => @swing(name, @find_doorway(room, doorway), is_closed: false)
    :close(doorway) => @swing(name, @find_doorway(room, doorway), is_closed: true)
    :speak(volume, words) => {
      @speak(Utterance { voice: name, room, speech: Speech(words, volume, edit @rng) })
    }
    :chant(words) => @chant(name, room, words)
  }
}

pub fn Night.leave(edit self, name: Name, now: Duration) {
  claim @now == now
  claim @creature.lured == old @creature.lured
  claim @phrasebook.overheard == old @phrasebook.overheard
  claim fakes_in(@entries) == fakes_in(old @entries)
    and speeches_in(@entries) == speeches_in(old @entries)
  claim @mirror_route == old @mirror_route and @keeps_charm_rules(old self)

  @now = now
  if @players.first_where(player => player.name == name) is some(leaver) { @part_in(leaver.room) }
  @players.retain(player => player.name != name)
  @phrasebook.forget_voice(name)  // The party knows who has left, so that voice would fool nobody.
  @record(:left(name))
  @settle_charm()
}

fn Night.find_player(self, name: Name) -> Size fails Refusal {
  @players.find_where(player => player.name == name) else fail Refusal.taken
}

fn Night.find_doorway(self, room: RoomId, name: Name) -> DoorwayId fails Refusal {
  @plan.doorways.find_where(way => way.name == name and way.touches(room))
    else fail Refusal.no_such_doorway
}

fn Night.go(edit self, at: Size, doorway: DoorwayId) fails Refusal {
  claim @keeps_charm_rules(old self) and @has_no_new_voice_or_unsealing(old self)

  way = @plan.doorways[doorway]
  if way.door is :closed { fail Refusal.door_closed }
  was_alone = @players_in(@players[at].room).size == 1
  to = way.beyond(@players[at].room)
  @part_in(@players[at].room)
  @players[at].room = to
  @record(:moved(@players[at].name, doorway, to))

  // A player who heard its call and walks in while it waits gets no time to flee, unless a friend
  // is right behind them.
  if to == @creature.room and @creature.is_waiting(@now) and @now < @length {
    @creature.stop_waiting()
    if was_alone and @creature.lured.has(@players[at].name) { @catch_player(copy @players[at]) }
  }

  @settle_charm()
}

// Someone is leaving this room, and either they or a friend who stays may now be alone.
fn Night.part_in(edit self, room: RoomId) {
  for edit player in @players {
    if player.room == room { player.last_parting = @now }
  }
}

fn Night.swing(edit self, name: Name, doorway: DoorwayId, is_closed: Bool) fails Refusal {
  match @plan.doorways[doorway].door {
    :archway => fail Refusal.no_door
    :open => if not is_closed { fail Refusal.door_open }
    :closed => if is_closed { fail Refusal.door_closed }
  }

  @plan.swing(doorway, is_closed)
  @record(:swung(name, doorway, @plan.doorways[doorway].door))
}

fn Night.speak(edit self, utterance: Utterance) {
  claim if (old @entries).is_empty() { @has_sounded(old self, utterance, is_fake: false) }
  claim identical(@rng, old @rng)
  claim @charms_unaccounted() == (old self).charms_unaccounted()
  claim unsealings_in(@entries) == unsealings_in(old @entries)
  claim fakes_in(@entries) == fakes_in(old @entries)
  claim speeches_in(@entries) == speeches_in(old @entries) + 1
  claim @entries.get(old @entries.size)?.event == Event.spoke(utterance)
  claim @has_overheard(old self, utterance)

  @record(:spoke(utterance))
  overheard = earshot.hear(@plan, utterance, @creature.room) else return
  @creature.follow(utterance.room, utterance.speech.volume)
  words = @phrasebook.steal(overheard, utterance.room, @now)
  if not words.is_empty() { @record(:stole(utterance.voice, words)) }
}

fn Night.chant(edit self, name: Name, room: RoomId, words: [Text]) fails Refusal {
  if room != @lamp { fail Refusal.not_at_lamp }
  if @seals() is none { fail Refusal.no_seals }
  @speak(Utterance { voice: name, room, speech: Speech(words, :shout, edit @rng) })
  @answer_chant(name, words)
}

fn Night.answer_chant(edit self, chanter: Name, words: [Text]) {
  spec broken = if (old self).is_live_charm(words) { 1 } else { 0 }
  claim @mirror_route == (old @mirror_route)[broken..]
  claim unsealings_in(@entries) == unsealings_in(old @entries) + broken
  claim @has_no_new_voice(old self) and @keeps_charm_rules(old self)

  if @charm is some(alive) and alive.matches(words) {
    @break_seal(chanter)
  } else {
    @record(:miscast(chanter))
    @kill_charm()
  }

  @settle_charm()
}

fn Night.break_seal(edit self, chanter: Name) {
  claim @has_no_new_voice(old self) and unsealings_in(@entries) == unsealings_in(old @entries) + 1

  @charm = none
  old_mirror = @mirror_route.remove(0)
  @record(:unsealed(chanter, old_mirror))
  if @mirror_room() is some(room) { @record(:mirror_moved(room)) }
}

// It stays with a player who is alone, and moves on from a group.
fn Night.take_creature_turn(edit self) {
  // It calls only from a room where nobody can see it.
  claim if (old @entries).is_empty() and @entries.last()?.event is some(:faked(fake)) {
    every player in @players { player.room != fake.room }
  }

  claim if (old @entries).is_empty() { @has_only_called(old self) }
  claim if (old @entries).is_empty() { @has_lured_its_hearers(old self) }
  claim if (old @entries).is_empty() {
    every name: Name, word: Text {
      gets_word(@entries, name, word) == (old self).turn_brings(name, word)
    }
  }

  claim @keeps_charm_rules(old self)
  claim if @players == old @players { @charm == old @charm }

  spec start = self
  @creature.begin_turn(@now)
  prove @choose_lure() == start.choose_lure()
  if @players_in(@creature.room) is [prey] {
    if @now - prey.last_parting >= time_to_flee {
      @catch_player(prey)
      @settle_charm()
    }

    return
  }

  if @creature.is_waiting(@now) { return }
  if @choose_lure() is some(chosen) { @call(chosen) } else { @prowl() }
}

// It calls only from an empty room, where nobody can see who is speaking.
fn Night.choose_lure(self) -> Lure? {
  if not @creature.may_call or not @players_in(@creature.room).is_empty() { return none }
  lure.choose(@plan, @creature.room, @phrasebook.phrases, @targets(), @now)
}

fn Night.targets(self) -> List<Target> {
  @players
    .filter(player => @players_in(player.room).size == 1)
    .map(player => Target { name: player.name, room: player.room })
}

fn Night.call(edit self, chosen: Lure) {
  claim @entries.last()?.event is some(:faked(fake)) and fake.room == @creature.room
  claim if (old @entries).is_empty() { @has_only_called(old self) }
  claim if (old @entries).is_empty() { @has_lured_its_hearers(old self) }
  claim if (old @entries).is_empty() {
    every name: Name, word: Text {
      gets_word(@entries, name, word) == (old self).brings((old self).fake_of(chosen), name, word)
    }
  }

  phrase = @phrasebook.spend(chosen.phrase)
  speech = Speech(phrase.words, chosen.volume, edit @rng)
  @record(:faked(Utterance { voice: phrase.voice, room: @creature.room, speech }))
  @creature.lie_in_wait(@now, @entries[@entries.size - 1].letters.map(letter => letter.to))
}

// A closed door takes a turn to open.
fn Night.prowl(edit self) {
  doorway = @creature.choose_doorway(@plan)
  if @plan.doorways[doorway].door is :closed {
    @plan.swing(doorway, is_closed: false)
    @record(:creature_opened(doorway))
  } else {
    @creature.go(@plan, doorway)
    @record(:creature_moved(doorway, @creature.room))
  }
}

// The others aren't told.
fn Night.catch_player(edit self, prey: Player) {
  claim every player in @players { player.name != prey.name }
  claim @has_no_new_voice_or_unsealing(old self)
  claim @charms_unaccounted() == (old self).charms_unaccounted()

  @record(:taken(prey.name, prey.room))
  @players.retain(player => player.name != prey.name)
}

// This has to follow any change to where the players or the mirror are.
fn Night.settle_charm(edit self) {
  claim @is_charm_settled() and @keeps_charm_rules(old self)
  claim @has_no_new_voice_or_unsealing(old self)

  if @charm is some(alive) and not @may_keep_charm(alive.reader) { @kill_charm() }
  if @charm is none and @alone_with_mirror() is some(reader) {
    fresh = Charm.draw(reader, edit @charm_rng)
    @charm = fresh
    @record(:charmed(fresh))
  }
}

// The last player has nobody to call it out to, and so may carry it to the lamp.
fn Night.may_keep_charm(self, reader: Name) -> Bool {
  @alone_with_mirror() == reader or (@players is [last] and last.name == reader)
}

fn Night.kill_charm(edit self) {
  claim @charm is none and @charms_unaccounted() == (old self).charms_unaccounted()
  claim @has_no_new_voice_or_unsealing(old self)

  if @charm.take() is some(dead) { @record(:faded(dead.reader)) }
}

fn Night.alone_with_mirror(self) -> Name? {
  claim every name: Name { (result == name) == @is_alone_with_mirror(name) }

  [only] = @players_in(try @mirror_room()) else return none
  only.name
}

fn Night.mirror_room(self) -> RoomId? { @mirror_route.first() }

// Returns none if the lamp is unsealed.
fn Night.seals(self) -> Seals? {
  Seals { left: @mirror_route.size, mirror: try @mirror_room() }
}

fn Night.players_in(self, room: RoomId) -> List<Player> {
  @players.filter(player => player.room == room)
}

fn Night.is_in(self, name: Name, room: RoomId) -> Bool {
  @players.any(player => player.name == name and player.room == room)
}

// Tells the players who are in the house, going by the rooms that they're in now.
fn Night.record(edit self, take event: Event) {
  proved require is_honest(@phrasebook.overheard, event)

  // Words go only to players who are in the house, and only as they sound in that player's room.
  claim @entries.size == old @entries.size + 1
  claim every letter in @entries[@entries.size - 1].letters {
    any player in @players {
      player.name == letter.to and may_be_told(@plan, player, event, letter.notice)
    }
  }

  claim event is :spoke(_) | :faked(_) | :unsealed(_, _) or @has_no_new_voice_or_unsealing(old self)

  // Nobody who should be told is left out.
  claim every player in @players {
    if @perceive(player, event) is some(notice) {
      @entries[@entries.size - 1].letters.has(Letter { to: player.name, notice })
    }
  }

  claim every player in @players {
    if @is_only_one_named(player.name) {
      notices_to(player.name, @entries)
        == notices_to(player.name, old @entries) + listed(@perceive(player, event))
    }
  }

  claim if (old @entries).is_empty() and event is :faked(fake) {
    every name: Name, word: Text { gets_word(@entries, name, word) == @brings(fake, name, word) }
  }

  letters =
    @players.filter_map(player => Letter { to: player.name, notice: try @perceive(player, event) })
  prove every player in @players {
    if @is_only_one_named(player.name) {
      notices_in(player.name, letters) == listed(@perceive(player, event))
    }
  } by {
    gets_own_letter(self, @players, player, event)
  }

  @entries.push(Entry { at: @now, event, letters })
}

// All that a player learns of an event comes from here.
fn Night.perceive(self, player: Player, event: Event) -> Notice? {
  claim if result is some(notice) { may_be_told(@plan, player, event, notice) }

  // Nobody in earshot misses a friend's voice.
  claim if event is :spoke(utterance) and utterance.voice != player.name {
    (result is some(:hear(_))) == earshot.is_in_earshot(@plan, utterance, player.room)
  }

  claim if event is :faked(fake) {
    every word: Text {
      (result is some(:hear(hearing)) and hearing.words.has(some(word)))
        == (not @is_in(fake.voice, player.room)
          and earshot.carries_word(@plan, fake, player.room, word))
    }
  }

  match event {
    :woke(name, _) | :moved(name, _, _) if name == player.name => :view(@view(player))
    :lit(_) | :woke(_, _) | :left(_) | :creature_woke(_) | :stole(_, _) | :mirror_hung(_) => none
    :moved(name, doorway, to) => {
      if not @plan.doorways[doorway].touches(player.room) { return none }
      if player.room == to { :came(name, doorway) } else { :went(name, doorway) }
    }
    :swung(_, doorway, _) => @door_seen_from(player.room, doorway)
    :spoke(utterance) if utterance.voice == player.name => :said(utterance.speech)

    // Those who stand with the voice's owner would know a fake, so it never reaches their room.
    :faked(utterance) if @is_in(utterance.voice, player.room) => none
    :spoke(utterance) | :faked(utterance) => :hear(try earshot.hear(@plan, utterance, player.room))
    :creature_moved(doorway, to) => {
      if not @plan.doorways[doorway].touches(player.room) { return none }
      if player.room == to { :creature_came } else { :creature_went }
    }
    :creature_opened(doorway) => @door_seen_from(player.room, doorway)
    :taken(name, _) => if name == player.name { :taken } else { none }
    :charmed(fresh) => if fresh.reader == player.name { :charm(fresh.words) } else { none }
    :faded(reader) => if reader == player.name { :faded } else { none }
    :unsealed(_, _) if player.room == @lamp => :seal_broke(@seals())
    :unsealed(_, old_mirror) => if player.room == old_mirror { :mirror_went } else { none }
    :mirror_moved(to) => if player.room == to { :mirror_came } else { none }
    :miscast(_) => if player.room == @lamp { :miscast } else { none }
  }
}

// A player isn't told who moved a door.
fn Night.door_seen_from(self, room: RoomId, doorway: DoorwayId) -> Notice? {
  way = @plan.doorways[doorway]
  if way.touches(room) { :door(doorway, way.door) } else { none }
}

fn Night.view(self, player: Player) -> View {
  View {
    room: player.room,
    has_lamp: player.room == @lamp,
    seals: if player.room == @lamp { @seals() } else { none },
    has_mirror: player.room == @mirror_room(),
    has_creature: player.room == @creature.room,
    others: @players
      .filter(other => other.room == player.room and other.name != player.name)
      .map(other => other.name),
    doors: @plan.doorways_of(player.room).map(doorway => (doorway, @plan.doorways[doorway].door)),
  }
}
