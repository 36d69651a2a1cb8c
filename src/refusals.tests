// Runs the real relay with players whose lines are refused.
import server/scenarios { wait, write_bytes }
import ./main

fn with_server(scenario: fn()) {
  settings = ["--listen", "127.0.0.1:8090", "--seed", "4", "--night", "30s"]
  scenarios.run(main.main, settings: settings, scenario)
}

fn send(name: Str, bytes: [u8]) -> Text { write_bytes(name, bytes, 100ms).bytes().utf8_lossy() }

// ayu wakes in lorong, where the last three of these are refused only if they're too long.
table Attempt | text: Str          | code: Str? {
  nonsense    | "dance"            | "bad_command"
  misnamed    | "go Attic"         | "bad_name"
  wordless    | "shout"            | "bad_words"
  rejoining   | "join villa ayu"   | "already_joined"
  restarting  | "start"            | "night_under_way"
  lost        | "go front-door"    | "no_such_doorway"
  blocked     | "go small-door"    | "door_closed"
  reopening   | "open attic-hatch" | "door_open"
  doorless    | "close dark-arch"  | "no_door"
  chanting    | "chant api batu"   | "not_at_lamp"
  blank       | ""                 | none
  shouting    | "shout tolong"     | none
  quitting    | "quit"             | none
}

type LineSize = Int where 0 <= it <= 4_096

// A second into the night, ayu sends this, and later she shouts. Returns the reply, and all else
// that she and budi are sent, up to the end of the replay.
fn play_night(line: Str) -> (Text, List<Text>) {
  var reply = "", rest = List<Text>()
  with_server(() => {
    for name in ["ayu", "budi"] { _ = send(name, "join rumah {name}\n") }
    nightfall = Clock.monotonic()
    _ = send("ayu", "start\n")
    wait(nightfall + 1s - Clock.monotonic())
    reply = send("ayu", line)
    wait(nightfall + 2s - Clock.monotonic())
    rest.push(send("ayu", "shout budi aku di sini cepat ikuti suaraku jangan takut\n"))
    wait(30s)
    for name in ["ayu", "budi"] { rest.push(send(name, "")) }
  })

  (reply, rest)
}

test "a refused line gets one error, and the night goes just as it would have without it" (
  attempt: Attempt,
  size: LineSize,
) with scenarios {
  code = if size > 512 { "line_too_long" } else { attempt.code else return }
  (reply, night) = play_night("{attempt.text.pad_start(size)}\n")
  expect reply.starts_with("error {code} ") and reply.count("\n") == 1
  expect night == play_night("").1 and night[1].ends_with("replay done\n")
}
