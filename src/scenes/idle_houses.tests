// Scenes in which nobody plays, until the house closes.
import server/scenarios { wait, write_bytes }
import ../samples { three_rooms }
import ./relay { join, receive, send, start_night, wait_until, with_four_rooms, with_plan }

const idle = "error idle nobody has played in this house for 15 minutes\n"

// They're sent nothing until just before this time, and then the error alone.
fn expect_idle_at(time: MonotonicTime, names: [Str]) {
  wait_until(time - 1s)
  for name in names {
    reply = write_bytes(name, "", 100ms)
    expect reply.bytes().is_empty() and not reply.is_closed()
  }

  wait_until(time + 500ms)
  for name in names {
    reply = write_bytes(name, "", 100ms)
    expect reply.bytes() == idle and reply.is_closed()
  }
}

test "a house closes 15 minutes after its last join, and is then free" with scenarios {
  with_four_rooms(() => {
    began = Clock.monotonic()
    _ = send("ayu", "join rumah ayu\n")
    wait_until(began + 5m)
    _ = send("budi", "join rumah budi\n")
    wait_until(began + 19m)
    expect send("ayu", "map\n").contains("map ab ")
    expect_idle_at(began + 20m, ["ayu", "budi"])
    expect send("again", "join rumah ayu\n") == "party ayu\n"
  })
}

test "leaving, a refused join and a refused command don't keep a house open" with scenarios {
  with_four_rooms(() => {
    began = Clock.monotonic()
    join(["ayu", "budi"])
    wait(5m)
    _ = send("budi", "quit\n")
    expect send("other", "join rumah ayu\n").starts_with("error name_taken ")
    expect send("ayu", "start\nlook\nsay halo\n").count("error ") == 3
    expect_idle_at(began + 15m, ["ayu"])
  })
}

test "a silent night is never idle, and the count starts again at its end" with scenarios {
  with_plan(three_rooms, ["--night", "30m"], () => {
    _ = start_night()
    began = Clock.monotonic()
    for _ in 0..3 { wait(599s) }
    expect not receive("ayu").contains("end ")
    wait_until(began + 30m)
    for name in ["ayu", "budi"] { expect receive(name).contains("end dawn\n") }
    expect_idle_at(began + 45m, ["ayu", "budi"])
  })
}
