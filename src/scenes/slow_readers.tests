// Scenes with players who don't keep up. In a scene, a connection's sends wait once 64 KB is
// unread.
import runtime
import server/scenarios { checkpoint, send_sigterm, wait, write_bytes }
import ./relay { join, receive, send, with_plan }

// Everyone wakes in one room, so nobody is taken. The doorways are there to make the map long.
fn with_long_map(scene: fn()) {
  plan = List.filled_by(200, i => "doorway {i.zero_pad(32)} a b archway\n").join("")
  with_plan(plan + "doorway y b c archway\n", ["--night", "5m"], scene)
}

const shout = "shout {"a".repeat(500)}\n"

// When a player stops reading.
type Stall = never_stalls | in_the_night | in_the_replay | in_replies

test "when memory is short, those who are behind are closed, and nobody else" (stalls: [Stall; 3])
    with scenarios {
  with_long_map(() => {
    _ = send("ayu", "join rumah ayu\n")
    for at in 0..3 { _ = send("p{at}", "join rumah p{at}\n") }
    _ = send("ayu", "start\n")

    // Starting late keeps a stall in the night under a minute, which is a limit of its own. So
    // does reading the first view, which is 10 KB in some rooms.
    wait(20s)
    for at in 0..3 { _ = receive("p{at}") }
    for _ in 0..5 {
      _ = send("ayu", shout.repeat(28))
      wait(55s)
      for at, stall in stalls {
        if stall is not :in_the_night { _ = receive("p{at}") }
      }
    }

    wait(5s)
    expect receive("ayu").ends_with("replay done\n")
    for at, stall in stalls {
      if stall is :never_stalls | :in_replies { expect receive("p{at}").ends_with("replay done\n") }

      if stall is :in_replies { _ = send("p{at}", "map\n".repeat(40)) }
    }

    // They can take their time while there's room.
    wait(10s)
    expect receive("ayu") == ""

    runtime.simulate_memory_shortage(true)
    wait(1s)
    runtime.simulate_memory_shortage(false)
    for at, stall in stalls {
      reply = send("again{at}", "join rumah p{at}\n")
      expect reply.starts_with(if stall is :never_stalls { "error name_taken " } else { "party " })
    }

    expect send("ayu", "start\n").contains("night 300\n")
  })
}

test "a player who takes nothing for a minute is closed, even while there's room" with scenarios {
  with_long_map(() => {
    join(["ayu", "budi"])
    _ = receive("ayu")
    _ = send("budi", "map\n".repeat(40))
    wait(58s)
    expect receive("ayu") == ""
    wait(5s)
    expect receive("ayu") == "party ayu\n"
  })
}

test "a player who isn't reading costs the others nothing at a shutdown" with scenarios {
  with_long_map(() => {
    join(["ayu", "budi"])
    _ = send("ayu", "start\n")
    _ = send("budi", "map\n".repeat(40))
    wait(10s)
    since = checkpoint()
    send_sigterm()
    elapsed_ms = checkpoint().at - since.at
    expect since.exit_codes() == [0] and elapsed_ms < 10_000
    ending = receive("ayu")
    expect ending.contains("end shutdown\n") and not ending.contains(" left ")
    expect ending.ends_with("replay done\nerror shutting_down the relay is shutting down\n")
  })
}

test "a player who is behind doesn't hold an idle house, and still gets their last lines"
    with scenarios {
  with_long_map(() => {
    _ = send("ayu", "join rumah ayu\n")
    for _ in 0..2 { wait(440s) }
    _ = send("ayu", "map\n".repeat(40))
    wait(30s)
    expect send("again", "join rumah ayu\n") == "party ayu\n"

    reply = write_bytes("ayu", "", 1s)
    expect reply.is_closed()
    expect reply.bytes()
      .ends_with("map y b c archway\nerror idle nobody has played in this house for 15 minutes\n")
    expect send("budi", "join rumah budi\n") == "party ayu budi\n"
  })
}
