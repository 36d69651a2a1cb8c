// What every scene needs. A scene runs the real main on a simulated network and clock, so a wait
// takes no time and a race can be repeated. A connection is usually named after its player.
import server/scenarios { wait, write_bytes }
import ../main
import ../samples { four_rooms }

const listening = ["--listen", "127.0.0.1:8090"]

pub fn with_relay(options: [Str], scene: fn()) {
  scenarios.run(main.main, settings: listening + options, scene)
}

pub fn with_plan(plan: Str, options: [Str], scene: fn()) {
  settings = listening + options + ["--plan", "test.plan"]
  scenarios.run(main.main, settings: settings, files: [("test.plan", plan)], scene)
}

// The rooms a to d are in a row, with an unsealed lamp, ayu, budi and the creature in that order.
pub fn with_four_rooms(scene: fn()) {
  with_plan(four_rooms, ["--seals", "0", "--seed", "1"], scene)
}

// Sends text on the named connection, which stays open, and returns what arrives at once.
pub fn send(connection: Str, text: Str) -> Text {
  write_bytes(connection, text, 100ms).bytes().utf8_lossy()
}

pub fn receive(connection: Str) -> Text { send(connection, "") }

pub fn wait_until(time: MonotonicTime) { wait(time - Clock.monotonic()) }

pub fn join(party: [Str], house: Str = "rumah") {
  for name in party { _ = send(name, "join {house} {name}\n") }
}

// When a night began, and what each of its party was then sent.
pub data Nightfall { at: MonotonicTime, openings: List<Text> }

// The party joins, and budi starts the night.
pub fn start_night(party: [Str] = ["ayu", "budi"]) -> Nightfall {
  join(party)
  for name in party { _ = receive(name) }
  at = Clock.monotonic()
  opening = send("budi", "start\n")
  Nightfall {
    at,
    openings: party.map(name => if name == "budi" { copy opening } else { receive(name) }),
  }
}

// Waits out a night of the usual length, and returns all that this player has yet to read.
pub fn replay_at_dawn(name: Str) -> Text {
  wait(10m)
  receive(name)
}
