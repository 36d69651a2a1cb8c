import ./command
import ./plan as plans

// Seven rooms in a row, numbered from 0. Doorway n, named "dn", leads from room n to the next.
fn corridor() -> Plan {
  doors = ["open", "open", "archway", "open", "open", "open"]
  plans.parse(List.filled_by(6, n => "doorway d{n} r{n} r{n + 1} {doors[n]}").join("\n"))
}

// A night in the corridor, with the lamp in room 6 and each player in the given room.
fn night_with(placed: [(Name, RoomId)], lair: RoomId = 6) -> Night {
  players = placed.map(((name, room)) => Player { name, room })
  Night {
    plan: corridor(),
    lamp: 6,
    players,
    creature: Creature(lair, 1),
    rng: random.new(1),
    charm_rng: random.new(2),
    length: 10m,
  }
}

fn Night.does(edit self, name: Name, action: Action) { @act(name, action, @now) }

// What this player has been told since the entries were last taken.
fn Night.told(self, name: Name) -> List<Notice> {
  @entries
    .flat_map(entry => entry.letters)
    .filter(letter => letter.to == name)
    .map(letter => letter.notice)
}

test "players wake apart, away from the lamp and the creature, and see only their own rooms" (
  seed: Int,
) {
  names: List<Name> = ["a", "b", "c", "d", "e", "f", "g", "h"]
  night = Night(plans.built_in(), names, 10m, seals: 0, seed)
  expect Set.of(night.players.map(player => player.room) + [night.lamp, night.creature.room]).size
    == 10
  for name in names { expect night.told(name) == [:view(night.look(name))] }
}

test "a move is seen in the two rooms, and nowhere else" {
  var night = night_with([("ayu", 1), ("budi", 1), ("citra", 2), ("dewi", 0)])
  night.does("ayu", :go("d1"))
  view = View {
    room: 2,
    has_lamp: false,
    seals: none,
    has_mirror: false,
    has_creature: false,
    others: ["citra"],
    doors: [(1, :open), (2, :archway)],
  }

  expect night.told("ayu") == [:view(view)]
  expect night.told("budi") == [:went("ayu", 1)]
  expect night.told("citra") == [:came("ayu", 1)]
  expect night.told("dewi").is_empty()
}

test "a closed door is seen from both sides, and stops a player until it's opened" {
  var night = night_with([("ayu", 1), ("budi", 2), ("citra", 3)])
  night.does("ayu", :close("d1"))
  expect night.told("ayu") == [:door(1, :closed)] and night.told("budi") == [:door(1, :closed)]
  expect night.told("citra").is_empty()

  expect night.does("budi", each(Action.go("d1"), Action.close("d1"))) fails :door_closed
  night.does("budi", :open("d1"))
  night.does("budi", :go("d1"))
  expect night.look("ayu").others == ["budi"]
}

test "a player can use only the doors of their own room" {
  var night = night_with([("ayu", 2)])
  expect night.does("ayu", each(Action.go("d0"), Action.close("d4"))) fails :no_such_doorway
  expect night.does("ayu", each(Action.open("d2"), Action.close("d2"))) fails :no_door
  expect night.does("ayu", :open("d1")) fails :door_open
  expect night.entries.is_empty()
}

test "the party escapes once everyone who is left is at the lamp" {
  var night = night_with([("ayu", 6), ("budi", 5), ("citra", 0)])
  night.does("budi", :go("d5"))
  expect night.look("budi").has_lamp and night.ending() is none
  night.leave("citra", 1s)
  expect night.ending() == Ending.escaped(["ayu", "budi"])
}

test "with no escape, a night ends at dawn, or when nobody is left" {
  var night = night_with([("ayu", 0)])
  night.advance(10m - 1ms)
  expect night.ending() is none
  night.advance(10m)
  expect night.ending() == Ending.dawn
  night.leave("ayu", 10m)
  expect night.ending() == Ending.nobody_left
}

const ten_words: List<Text> = ["w0", "w1", "w2", "w3", "w4", "w5", "w6", "w7", "w8", "w9"]

// The doorway and the surviving words of the last thing that this player heard.
fn Night.last_heard(self, name: Name) -> (sound.Via, List<Text>)? {
  :hear(heard) = try @told(name).last_where(notice => notice is :hear(_)) else return none
  (heard.via, heard.words.filter_map(word => word))
}

test "speech loses words room by room, and then isn't heard at all" {
  var night = night_with([("ayu", 0), ("a", 0), ("b", 1), ("c", 2), ("d", 3), ("e", 4)])
  night.does("ayu", :speak(:say, ten_words))
  expect night.told("ayu") is [:said(_)]
  expect night.last_heard("a") == (sound.Via.here, ten_words)
  expect night.last_heard("b") is some((:through(0), words)) and words.size == 7
  expect night.last_heard("c") is some((:through(1), words)) and words.size == 4
  expect night.last_heard("d") is some((:through(2), words)) and words.size == 1
  expect night.told("e").is_empty()
}

test "closing a door only takes words away" (seed: Int, volume: Volume) {
  var open = night_with([("ayu", 1), ("budi", each(0..7))])
  open.rng = random.new(seed)
  var closed = copy open
  closed.plan.swing(each(0, 1, 3, 4, 5), true)
  open.does("ayu", :speak(volume, ten_words))
  closed.does("ayu", :speak(volume, ten_words))
  if closed.last_heard("budi") is some((_, fewer)) {
    expect open.last_heard("budi") is some((_, more)) and fewer.all(word => more.has(word))
  }
}

fn Night.run_turns(edit self, count: Int) {
  for _ in 0..count { @advance(@next_due()) }
}

test "the creature follows a shout, and takes a player who stays" {
  var night = night_with([("ayu", 0), ("budi", 6)], lair: 3)
  night.does("ayu", :speak(:shout, ["halo"]))
  night.run_turns(3)
  expect night.told("ayu").last() == Notice.creature_came
  night.run_turns(1)
  expect night.told("ayu").last() == Notice.taken
  expect night.told("budi").is_empty()

  expect night.does("ayu", :speak(:say, ["tolong"])) fails :taken
  expect night.look("ayu") fails :taken
  night.does("budi", :speak(:shout, ["ayu"]))
  expect night.told("ayu").last() == Notice.taken
}

test "a sound that's out of the creature's earshot doesn't change where it goes" (seed: Int) {
  var silent = night_with([("ayu", 0), ("budi", 0)])
  silent.creature = Creature(2, seed)
  var whispering = copy silent
  whispering.does("ayu", :speak(:whisper, ["halo"]))
  for _ in 0..10 {
    silent.run_turns(1)
    whispering.run_turns(1)
    expect whispering.creature.room == silent.creature.room
  }
}

test "a closed door costs the creature a turn" {
  var night = night_with([("ayu", 0)], lair: 1)
  night.does("ayu", :close("d0"))
  night.does("ayu", :speak(:say, ["halo"]))
  night.run_turns(1)
  expect night.creature.room == 1 and night.told("ayu").last() == Notice.door(0, :open)
  night.run_turns(1)
  expect night.creature.room == 0
}

test "a player who walks in on the creature has time to flee" {
  var night = night_with([("ayu", 0)], lair: 1)
  night.act("ayu", :go("d0"), night.next_due() - 1ms)
  night.run_turns(1)
  expect night.look("ayu").has_creature
  night.run_turns(1)
  expect night.ending() == Ending.nobody_left
}

test "a player whose friend runs off or leaves the game has time to flee" {
  var night = night_with([("ayu", 0), ("budi", 0)], lair: 1)
  night.does("ayu", :speak(:say, ["halo"]))
  night.run_turns(1)
  expect night.look("budi").has_creature

  last_moment = night.next_due() - 1ms
  if each(false, true) {
    night.leave("ayu", last_moment)
  } else {
    night.act("ayu", :go("d0"), last_moment)
  }

  night.run_turns(1)
  expect night.told("budi").last() != Notice.taken
  night.run_turns(1)
  expect night.told("budi").last() == Notice.taken
}

test "players who stay together see the creature come and go, and last until dawn" {
  var night = night_with([("ayu", 2), ("budi", 2)])
  while night.ending() is none { night.run_turns(1) }
  expect night.ending() == Ending.dawn and night.players.size == 2
  expect night.told("ayu").has(:creature_came) and night.told("ayu").has(:creature_went)
}

fn Night.fakes(self) -> List<Utterance> {
  @entries.filter_map(entry => if entry.event is :faked(fake) { some(fake) } else { none })
}

// The creature, in room 3, overhears ayu from room 1. Its next turn comes when the phrase is ripe.
fn night_with_stolen_phrase(others: [(Name, RoomId)]) -> Night {
  var night = night_with([("ayu", 1)], lair: 3)
  for (name, room) in others { night.players.push(Player { name, room }) }
  night.does("ayu", :speak(:say, ten_words))
  night
}

test "the creature calls in a friend's voice, with just the words that reached it" {
  var night = night_with_stolen_phrase([("budi", 4), ("witness", 3)])
  (_, reached) = night.last_heard("witness") else panic("room 3 is in earshot")
  night.leave("witness", 0s)
  _ = night.take_entries()
  night.advance(8s)

  [fake] = night.fakes() else panic("it should have called once")
  expect reached.size == 4 and fake.speech.text() == reached.join(" ")
  expect night.told("budi") is [:hear(heard)] and heard.voice == "ayu" and heard.via == :through(3)
  expect night.phrasebook.phrases.is_empty()
}

// The proof that a call passes for speech takes for granted that the friend could have said it.
test "each call is a line that a player could have sent" (seed: Int) {
  var rng = random.new(seed), line = "{each(Volume.all).name} a"
  size = 512 - each(0, 1, 2, 3, rng.below(500))
  while line.size < size {
    line += if line.size + 1 < size and rng.chance(0.3) { " a" } else { "b" }
  }

  :play(:act(action)) = command.parse(line) else panic("that's speech")
  var night = night_with([("ayu", 1), ("budi", each(3..7))], lair: each(1, 2))
  night.does("ayu", action)
  night.players[0].room = 0
  night.creature = Creature(2, seed)
  night.advance(8s)
  for fake in night.fakes() {
    sent = "{fake.speech.volume.name} {fake.speech.text()}"
    expect sent.size <= 512
    expect command.parse(sent)
      == :play(:act(:speak(fake.speech.volume, fake.speech.words.map(word => word.text))))
  }
}

test "a fake isn't heard by the voice's owner, or by anyone who can see them" {
  var night = night_with_stolen_phrase([("budi", 5), ("citra", 1)])
  _ = night.take_entries()
  night.advance(8s)
  expect night.told("budi") is [:hear(_)]
  expect night.told("ayu").is_empty() and night.told("citra").is_empty()
}

test "the creature doesn't call to a group, or where a group can see it" {
  var night = night_with_stolen_phrase([("budi", each(3, 4))])
  night.players.push(Player { name: "citra", room: night.players[1].room })
  if night.players[1].room == 3 { night.players.push(Player { name: "dewi", room: 4 }) }
  night.advance(8s)
  expect night.fakes().is_empty()
}

test "the creature keeps the voice of a player it has taken, but not of one who has left" {
  has_left = each(false, true)
  var night = night_with_stolen_phrase([("budi", 4)])
  if has_left { night.leave("ayu", 0s) } else { night.catch_player(copy night.players[0]) }
  night.advance(8s)
  expect night.fakes().is_empty() == has_left
}

test "after a call the creature keeps still for a while" {
  var night = night_with_stolen_phrase([("budi", 4)])
  night.advance(8s)
  night.advance(19s)
  expect night.creature.room == 3
  night.advance(26s)
  expect night.creature.room == 2
}

test "a player who follows the call alone is taken at once" {
  var night = night_with_stolen_phrase([("budi", 4)])
  night.advance(8s)
  night.act("budi", :go("d3"), 20s - 1ms)
  expect night.told("budi").last() == Notice.taken
}

test "a player who heard only a gap of the call, and follows it, is taken at once" {
  var night = night_with([("ayu", 0), ("budi", 2), ("citra", 6)], lair: 3)
  _ = night.phrasebook.steal(Hearing { voice: "ayu", via: :here, words: ["sini"] }, 0, 0s)
  night.advance(8s)
  expect night.last_heard("citra") is some((_, []))
  for doorway in ["d5", "d4", "d3"] { night.does("citra", :go(doorway)) }
  expect night.told("citra").last() == Notice.taken
}

test "a player who heard only an earlier call has time to flee" {
  var night = night_with_stolen_phrase([("budi", 4)])
  night.advance(8s)
  expect night.last_heard("budi") is not none

  // Its next call is in budi's own voice.
  _ = night.phrasebook.steal(Hearing { voice: "budi", via: :here, words: ["sini"] }, 4, 8s)
  night.advance(20s)
  night.advance(27s)
  expect night.fakes().size == 2 and night.creature.room == 2
  for doorway in ["d3", "d2"] { night.does("budi", :go(doorway)) }
  expect night.look("budi").has_creature
}

test "nobody is taken once dawn has come" {
  var night = night_with_stolen_phrase([("budi", 4)])
  night.advance(10m - 1s)
  night.act("budi", :go("d3"), 10m)
  expect night.look("budi").has_creature
}

test "a player who follows a call late, or with a friend behind them, can still flee" {
  is_late = each(false, true)
  var night = night_with_stolen_phrase([("budi", 4), ("citra", 5)])
  night.advance(8s)
  if not is_late { night.does("citra", :go("d4")) }
  night.act("budi", :go("d3"), if is_late { 20s } else { 9s })
  expect night.look("budi").has_creature

  // It has been seen, so it catches nobody else by surprise.
  night.does("budi", :go("d2"))
  night.does("budi", :go("d2"))
  expect night.look("budi").has_creature
}

// The built-in house with its doors drawn at random, and a creature that has several ripe phrases.
// No word is in two phrases, so a change of phrase shows.
fn night_ready_to_call(seed: Int) -> Night {
  var rng = random.new(seed), plan = plans.built_in()
  for id, way in copy plan.doorways {
    if way.door is not :archway { plan.swing(id, is_closed: rng.chance(0.25)) }
  }

  var night = Night(plan, List<Name>.filled_by(rng.between(2, 8), i => "p{i}"), 10m, seals: 0, seed)
  for edit player in night.players { player.room = rng.below(plan.rooms.size) }
  for phrase in 0..rng.between(1, 5) {
    voice = night.players[rng.below(night.players.size)].name
    words = List<Text?>.filled_by(rng.between(1, 12), i => "w{phrase}-{i}")
    _ = night.phrasebook.steal(Hearing { voice, via: :here, words }, rng.below(plan.rooms.size), 0s)
  }

  night
}

// Plays the creature's turn, and then plays it again after each door in turn is shut. Returns how
// many times a call got through to someone after a door was shut.
fn shut_doors_one_by_one(seed: Int) -> Int {
  var night = night_ready_to_call(seed), rng = random.stream(seed, 2), calls = 0
  var doors = List<DoorwayId>.filled_by(night.plan.doorways.size, id => id)
  doors.retain(id => night.plan.doorways[id].door is :open)
  rng.shuffle(edit doors)

  var before = words_of_turn(night)
  for door in doors {
    night.plan.swing(door, is_closed: true)
    after = words_of_turn(night)
    expect after.filter(heard => not before.has(heard)) == []
    if not after.is_empty() { calls += 1 }
    before = after
  }

  calls
}

// Each word that the creature's next turn would bring a player, with that player's name.
fn words_of_turn(take night: Night) -> List<(Name, Text)> {
  night.advance(8s)
  night.players.flat_map(player => {
    words = night.last_heard(player.name)?.1 else []
    words.map(word => (player.name, word))
  })
}

test "with more doors closed, nobody gets a new word of the creature's turn" (seed: Int) {
  _ = shut_doors_one_by_one(seed)
}

test "the random turns with doors closed do have calls that get through" {
  expect List.filled_by(200, seed => shut_doors_one_by_one(seed)).count(calls => calls > 0) >= 80
}

// The same corridor, with two seals. The mirror is in room 2, and then in room 3.
fn sealed_night_with(placed: [(Name, RoomId)], lair: RoomId = 0) -> Night {
  Night { ..night_with(placed, lair), mirror_route: mirror.route(corridor(), 6, 2) }
}

test "a sealed lamp names the mirror's room, and lets nobody escape" {
  var night = sealed_night_with([("ayu", 2), ("budi", 6)])
  expect night.look("ayu").has_mirror and night.look("ayu").seals is none
  expect night.look("budi").seals == Seals { left: 2, mirror: 2 }
  night.leave("ayu", 1s)
  expect night.ending() is none
}

// ayu has walked in on the mirror. Returns the night, and the charm that she was sent.
fn night_with_charm(others: [(Name, RoomId)], lair: RoomId = 0) -> (Night, List<Text>) {
  var night = sealed_night_with([("ayu", 1)], lair)
  for (name, room) in others { night.players.push(Player { name, room }) }
  night.does("ayu", :go("d1"))
  [:view(_), :charm(words)] = night.told("ayu") else panic("she should have a charm")
  _ = night.take_entries()
  (night, words)
}

fn Night.events(self) -> List<Event> { @entries.map(entry => entry.event) }

test "a player who wakes alone with the mirror gets a charm" (seed: Int) {
  names = List<Name>.filled_by(8, i => "p{i}")
  night = Night(plans.built_in(), names, 10m, seals: 3, seed)
  for name in names {
    view = night.look(name)
    if view.has_mirror {
      expect night.told(name) is [:view(_), :charm(words)] and view.charm == words
    } else {
      expect night.told(name) is [:view(_)] and view.charm is none
    }
  }
}

test "a charm dies with a reader who is taken or quits, even the last, and nobody is told" {
  var (night, _) = night_with_charm(if each(false, true) { [("budi", 6)] } else { [] }, lair: 2)
  if each(false, true) { night.leave("ayu", 1s) } else { night.run_turns(1) }
  expect night.events() is [:left(_) | :taken(_, _), :faded("ayu")]
  expect night.entries[1].letters.is_empty() and night.charm is none
}

test "a player who is ambushed at the mirror gets no charm" {
  var night = sealed_night_with([("ayu", 1), ("budi", 6)], lair: 2)
  night.creature.lie_in_wait(0s, ["ayu"])
  night.does("ayu", :go("d1"))
  expect night.events() is [:moved(_, _, _), :taken(_, _)]
}

test "a reader who walks out into an ambush isn't sent `faded`" {
  var (night, _) = night_with_charm([("budi", 6)], lair: 3)
  night.creature.lie_in_wait(0s, ["ayu"])
  night.does("ayu", :go("d2"))
  expect night.events() is [:moved(_, _, _), :taken(_, _), :faded("ayu")]
  expect night.told("ayu") is [:view(_), :taken]
}

test "once the others are taken, a reader can carry a charm out and back" {
  var (night, words) = night_with_charm([("budi", 0)])
  night.run_turns(1)
  for _ in 0..2 {
    night.does("ayu", :go("d2"))
    expect night.look("ayu").charm == words
  }

  expect night.told("ayu").all(notice => notice is :view(view) and view.charm is none)
}

test "a broken seal is told at the lamp and in the mirror's two rooms, and nowhere else" {
  var (night, words) = night_with_charm([("budi", 6), ("citra", 6), ("dewi", 3), ("eko", 5)])
  night.does("budi", :chant(words))
  left = Notice.seal_broke(Seals { left: 1, mirror: 3 })
  expect night.told("budi") is [:said(_), notice] and notice == left
  expect night.told("citra") is [:hear(_), notice] and notice == left
  expect night.told("ayu") is [:hear(_), :mirror_went]
  expect night.told("dewi") is [:hear(_), :mirror_came, :charm(next)] and next != words
  expect night.told("eko") is [:hear(_)]
}

test "a miscast kills the charm that the last player carries" {
  var (night, words) = night_with_charm([])
  for doorway in ["d2", "d3", "d4", "d5"] { night.does("ayu", :go(doorway)) }
  night.does("ayu", :chant(words.reversed()))
  night.does("ayu", :chant(words))
  expect night.told("ayu")[4..] is [:said(_), :miscast, :faded, :said(_), :miscast]
}

test "a chant is refused for a taken player, then away from the lamp, then with no seals" {
  var night = night_with([("ayu", 5), ("budi", 6)])
  expect night.does("citra", :chant(["api"])) fails :taken
  expect night.does("ayu", :chant(["api"])) fails :not_at_lamp
  expect night.does("budi", :chant(["api"])) fails :no_seals
  expect night.entries.is_empty()
}

test "the creature can call out a whole charm at the lamp, and nothing comes of it" {
  var (night, words) = night_with_charm([("budi", 4)], lair: 3)
  night.lamp = 3
  night.mirror_route = [2]
  night.does("ayu", :speak(:shout, words))
  is_alive = each(true, false)
  if not is_alive { night.does("ayu", :go("d1")) }
  _ = night.take_entries()
  night.advance(8s)
  expect night.events() is [:faked(fake)]
    and fake.room == 3
    and fake.speech.text() == words.join(" ")
  expect night.told("budi") is [:hear(_)] and night.told("ayu").is_empty()
  expect night.seals()?.left == 1 and (night.look("ayu").charm == words) == is_alive

  night.act("budi", :go("d3"), 20s)
  night.does("budi", :chant(words))
  expect night.told("budi").last() == if is_alive { Notice.seal_broke(none) } else { :miscast }
}

fn Night.events_apart_from_seals(self) -> List<Event> {
  @events().filter(
    event => event is not :mirror_hung(_)
      | :mirror_moved(_)
      | :charmed(_)
      | :faded(_)
      | :unsealed(_, _)
      | :miscast(_)
  )
}

// An event holds the words that each strength loses, so those are compared too.
test "seals change nothing else in a night, and a chant is a shout" (seed: Int) {
  names: List<Name> = ["ayu", "budi", "citra", "dewi"]
  var plain = Night(corridor(), names, 10m, seals: 0, seed)
  var sealed = Night(corridor(), names, 10m, seals: 5, seed)
  var rng = random.stream(seed, 3)
  for step in 1..200 {
    name = names[rng.below(4)]
    words = copy (sealed.charm?.words else ten_words)
    walk = Action.go("d{rng.below(6)}")
    if step % 30 == 0 {
      plain.run_turns(1)
      sealed.run_turns(1)
    } else if rng.chance(0.3) {
      sealed.does(name, :chant(words)) catch _ { continue }
      plain.does(name, :speak(:shout, words))
    } else {
      sealed.does(name, walk) catch _ { continue }
      plain.does(name, walk)
    }
  }

  expect sealed.events_apart_from_seals() == plain.events()
}
