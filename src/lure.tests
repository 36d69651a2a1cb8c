import ./plan as plans

// Six rooms in a row. The creature is in the first.
fn lure_for(target: Target, phrases: [Phrase], now: Duration = 8s) -> Lure? {
  plan = plans.parse(List.filled_by(5, n => "doorway d{n} r{n} r{n + 1} open").join("\n"))
  choose(plan, 0, phrases, [target], now)
}

const call = Phrase { voice: "ayu", words: ["sini"], spoken_in: 2, stolen_at: 0s }
const next_door = Target { name: "budi", room: 1 }

test "it raises its voice for a target who is further off, up to a point" {
  expect lure_for(next_door, [call]) == Lure { phrase: 0, volume: :say }
  expect lure_for(Target { name: "budi", room: each(2, 3) }, [call])?.volume == Volume.shout
  expect lure_for(Target { name: "budi", room: 4 }, [call]) is none
}

test "it doesn't use a player's own voice, a fresh phrase, or one from the room that it's in" {
  expect lure_for(Target { name: "ayu", room: 1 }, [call]) is none
  expect lure_for(next_door, [call], now: 7999ms) is none
  expect lure_for(next_door, [Phrase { ..call, spoken_in: 0 }]) is none
}

test "it prefers the longest phrase" {
  longer = Phrase { ..call, words: ["ke", "sini"] }
  expect lure_for(next_door, [call, longer, call])?.phrase == 1
}
