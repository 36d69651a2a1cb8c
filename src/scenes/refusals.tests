// Scenes with players whose lines are refused.
import server/scenarios { wait }
import ./relay { join, receive, send, wait_until }
import ./seed_4 { stolen, with_seed_4 }

// ayu wakes in lorong, where the last three of these are refused only if they're too long.
table Attempt | text: Str          | code: Str? {
  nonsense    | "dance"            | "bad_command"
  misnamed    | "go Attic"         | "bad_name"
  wordless    | "shout"            | "bad_words"
  rejoining   | "join villa ayu"   | "already_joined"
  restarting  | "start"            | "night_under_way"
  lost        | "go front-door"    | "no_such_doorway"
  blocked     | "go small-door"    | "door_closed"
  reopening   | "open attic-hatch" | "door_open"
  doorless    | "close dark-arch"  | "no_door"
  chanting    | "chant api batu"   | "not_at_lamp"
  blank       | ""                 | none
  shouting    | "shout tolong"     | none
  quitting    | "quit"             | none
}

type LineSize = Int where 0 <= it <= 4_096

// A second into the night, ayu sends this, and later she shouts. Returns the reply, and all else
// that she and budi are sent, up to the end of the replay.
fn play_night(line: Str) -> (Text, List<Text>) {
  var reply = "", rest = List<Text>()
  with_seed_4(["--night", "30s"], () => {
    join(["ayu", "budi"])
    nightfall = Clock.monotonic()
    _ = send("ayu", "start\n")
    wait_until(nightfall + 1s)
    reply = send("ayu", line)
    wait_until(nightfall + 2s)
    rest.push(send("ayu", "shout {stolen}\n"))
    wait(30s)
    for name in ["ayu", "budi"] { rest.push(receive(name)) }
  })

  (reply, rest)
}

test "a refused line gets one error, and the night goes just as it would have without it" (
  attempt: Attempt,
  size: LineSize,
) with scenarios {
  code = if size > 512 { "line_too_long" } else { attempt.code else return }
  (reply, night) = play_night("{attempt.text.pad_start(size)}\n")
  expect reply.starts_with("error {code} ") and reply.count("\n") == 1
  expect night == play_night("").1 and night[1].ends_with("replay done\n")
}
