// Scenes in which a player closes doors just before the creature calls.
import server/scenarios { wait }
import ./relay { join, receive, replay_at_dawn, send, with_relay }

const counting = "satu dua tiga empat lima enam tujuh delapan sembilan sepuluh"

// In the built-in house, ayu shouts at half a second, and budi closes these doors at 8 seconds.
// `check` gets what he heard of the shout, and the `hear` lines that he then got by 11 seconds.
fn with_stolen_count(night_seed: Int, doors: [Str], check: fn(Text, List<Text>)) {
  with_relay(["--seed", "{night_seed}"], () => {
    join(["ayu", "budi"])
    _ = send("budi", "start\n")
    wait(400ms)
    _ = send("ayu", "shout {counting}\n")
    shout = receive("budi")
    wait(7300ms)
    closing = send("budi", doors.map(door => "close {door}\n").join(""))
    expect doors.all(door => closing.contains("door {door} closed\n"))
    wait(2900ms)
    lines = receive("budi").lines().map(line => Text(line))
    check(shout, lines.filter(line => line.starts_with("hear ")))
  })
}

// The words in these `hear` lines that aren't among those allowed.
fn words_beyond(allowed: Str, heard: [Text]) -> List<Text> {
  heard
    .flat_map(line => line.words().map(word => Text(word))[3..])
    .filter(word => word != "..." and not allowed.words().has(word))
}

test "the creature calls through an open door without raising its voice" with scenarios {
  with_stolen_count(6, [], (shout, calls) => {
    expect shout == "hear ayu teak-door satu ... tiga empat lima enam tujuh ... sembilan sepuluh\n"
    expect calls == ["hear ayu low-door satu tiga ... lima enam tujuh ... sepuluh"]
    expect replay_at_dawn("budi").contains("replay 10.3 fooled budi low-door ")
  })
}

test "closing the door that a call would come through lets no more of it through" with scenarios {
  with_stolen_count(6, ["low-door"], (_, calls) => {
    expect words_beyond("satu tiga lima enam tujuh sepuluh", calls) == []
  })
}

test "the creature calls through a door that it has forced" with scenarios {
  with_stolen_count(11, [], (_, calls) => {
    expect calls == ["hear ayu iron-door ... dua empat ... sembilan"]
    replay = replay_at_dawn("budi")
    expect replay.contains("replay 4.5 forced iron-door\n")
    expect replay.contains("replay 9.7 fooled budi iron-door ")
  })
}

test "closing a forced door again lets no more of a call through" with scenarios {
  with_stolen_count(11, ["iron-door", "back-door"], (_, calls) => {
    expect words_beyond("dua empat sembilan", calls) == []
  })
}
