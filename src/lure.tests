import ./plan as plans

// Six rooms in a row. Doorway n leads from room n to the next, and the creature is in room 0.
fn row(closed: [DoorwayId] = []) -> Plan {
  var plan = plans.parse(List.filled_by(5, n => "doorway d{n} r{n} r{n + 1} open").join("\n"))
  for doorway in closed { plan.swing(doorway, is_closed: true) }
  plan
}

fn lure_for(target: Target, phrases: [Phrase], now: Duration = 8s) -> Lure? {
  choose(row(), 0, frozen(phrases), [target], now)
}

fn frozen(phrases: [Phrase]) -> List<Frozen<Phrase>> { phrases.map(phrase => Frozen.of(phrase)) }

const call = Phrase { voice: "ayu", words: ["sini"], spoken_in: 2, stolen_at: 0s }
const next_door = Target { name: "budi", room: 1 }

test "the creature raises its voice for a target who is further off, up to a point" {
  expect lure_for(next_door, [call]) == Lure { phrase: 0, volume: :say }
  expect lure_for(Target { name: "budi", room: each(2, 3) }, [call])?.volume == Volume.shout
  expect lure_for(Target { name: "budi", room: 4 }, [call]) is none
}

test "a call isn't in the target's own voice, a fresh phrase, or one from the creature's room" {
  expect lure_for(Target { name: "ayu", room: 1 }, [call]) is none
  expect lure_for(next_door, [call], now: 7999ms) is none
  expect lure_for(next_door, [Phrase { ..call, spoken_in: 0 }]) is none
}

test "the creature doesn't shout a phrase that's too long for a player's shout" {
  target = Target { name: "budi", room: 2 }
  longest = Phrase { ..call, words: List.filled(168, Text("ab")) + ["cd"] }  // 506 bytes
  too_long = Phrase { ..call, words: List.filled(169, Text("ab")) + ["c"] }  // 508, as `say` allows
  expect lure_for(target, [too_long]) is none
  expect lure_for(target, [too_long, longest]) == Lure { phrase: 1, volume: :shout }
  expect lure_for(next_door, [too_long]) == Lure { phrase: 0, volume: :say }
}

test "the creature prefers the longest phrase" {
  longer = Phrase { ..call, words: ["ke", "sini"] }
  expect lure_for(next_door, [call, longer, call])?.phrase == 1
}

test "the creature keeps quiet sooner than raise its voice for a closed door" {
  expect choose(row(closed: [0]), 0, frozen([call]), [next_door], 8s) is none
}

test "the creature still calls through a closed door, if the same call is tempting there" {
  target = Target { name: "budi", room: 2 }
  expect choose(row(closed: [1]), 0, frozen([call]), [target], 8s)
    == Lure { phrase: 0, volume: :shout }
  expect choose(row(closed: [0, 1]), 0, frozen([call]), [target], 8s) is none
}

test "the creature doesn't turn to another phrase when its target is shut away" {
  longer = Phrase { ..call, voice: "budi", words: ["ke", "sini"] }
  targets = [next_door, Target { name: "ayu", room: 3 }]
  expect choose(row(), 0, frozen([call, longer]), targets, 8s) == Lure { phrase: 1, volume: :shout }
  expect choose(row(closed: [2]), 0, frozen([call, longer]), targets, 8s) is none
}

test "the creature makes the same call if that would tempt someone else" {
  targets = [Target { name: "citra", room: 3 }, next_door]
  expect choose(row(closed: each([], [2])), 0, frozen([call]), targets, 8s)
    == Lure { phrase: 0, volume: :shout }
}
