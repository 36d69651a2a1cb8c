// Scenes with players who are slowed for sending too fast.
import server/scenarios { wait, write_bytes }
import ./relay { receive, send, start_night, with_four_rooms }

test "a flood is slowed to four lines a second, and all of it is answered" with scenarios {
  with_four_rooms(() => {
    _ = send("ayu", "join rumah ayu\n")
    expect send("ayu", "look\n".repeat(40)).count("error no_night ") == 20
    wait(2s)
    expect receive("ayu").count("error no_night ") == 8
    wait(3s)
    expect receive("ayu").count("error no_night ") == 12
  })
}

test "a long line counts as several for the player's pace" with scenarios {
  with_four_rooms(() => {
    _ = send("ayu", "join rumah ayu\n")
    expect send("ayu", "say {"a".repeat(300)}\n".repeat(5)).count("error no_night ") == 4
  })
}

test "a player who is being slowed still sees the creature come" with scenarios {
  with_four_rooms(() => {
    _ = start_night()
    wait(4s)
    _ = send("budi", "whisper {"a".repeat(504)}\n".repeat(3))
    wait(1s)
    expect receive("budi") == "creature here\n"
  })
}

type Letters = Int where 0 <= it <= 504
type Pause = Int where 0 <= it <= 3000

// The listener has used up a burst, and then sent more lines, of which the last may be unfinished.
test "a player hears at once, whatever they've been sending" (
  lines: [Letters; 3],
  is_finished: Bool,
  pause_ms: Pause,
) with scenarios {
  with_four_rooms(() => {
    _ = start_night()
    backlog = lines.map(size => "whisper {"a".repeat(size)}").join("\n")
    _ = send("budi", "look\n".repeat(20) + backlog + if is_finished { "\n" } else { "" })
    wait(Duration.from_ms(pause_ms))
    _ = write_bytes("ayu", "shout awas\n", 1ms)
    expect write_bytes("budi", "", 1ms).bytes().contains("hear ayu bc awas\n")
  })
}
