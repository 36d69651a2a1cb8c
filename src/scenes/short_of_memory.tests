// Scenes with a simulated shortage of memory.
import runtime
import sim
import server/scenarios { close, wait, write_bytes }
import ./relay { join, receive, replay_at_dawn, send, start_night, with_four_rooms }
import ./seed_4 { with_night }

const server_full = "error server_full the relay is full, so try again later\n"

test "while memory is short, joining, starting, speaking and closing doors are refused"
    with scenarios {
  with_four_rooms(() => {
    join(["citra", "dewi"], house: "villa")
    _ = start_night()
    runtime.simulate_memory_shortage(true)
    reply = write_bytes("eko", "join villa eko\n", 1s)
    expect reply.bytes() == server_full and reply.is_closed()
    expect send("dewi", "start\n") == server_full
    for line in ["shout halo", "chant halo", "close ab"] {
      expect send("ayu", "{line}\n") == server_full
    }

    expect send("ayu", "look\n") == "room b\ndoorway ab open a\ndoorway bc archway c\n"
    expect send("ayu", "recall budi\n") == "recall done\n"
    expect send("ayu", "map\n").starts_with("map ab ")
    expect receive("budi") == ""

    runtime.simulate_memory_shortage(false)
    expect send("eko", "join villa eko\n") == "party citra dewi eko\n"
    expect send("dewi", "start\n").contains("night 600\n")
    expect send("ayu", "shout halo\n") == "said shout halo\n"
  })
}

// With no memory left, the creature's next turn can't be added to the replay, and so it panics.
test "a fault ends one night, with its whole replay, and the relay carries on" with scenarios {
  sim.allow_panics(1)
  with_night(() => {
    wait(2s)
    _ = send("ayu", "shout budi aku di sini\n")
    wait(22s)
    [_, call] = receive("budi").lines().map(line => Text(line)) else panic("it should have called")

    // The shortage is over before the first turn of the creature in the other house.
    join(["citra", "dewi"], house: "villa")
    _ = send("dewi", "start\n")
    runtime.simulate_memory_shortage(true)
    wait(3500ms)
    runtime.simulate_memory_shortage(false)
    ending = receive("budi")
    expect ending.starts_with("end relay_fault\nreplay 0.0 lamp ")
    expect ending.ends_with(" fooled budi {call.trim_prefix("hear ayu ")}\nreplay done\n")
    expect receive("ayu") == ending
    expect send("dewi", "shout halo\n") == "said shout halo\n"

    // The timer is still running, and the next replay has nothing of the night that was abandoned.
    expect send("ayu", "start\n").starts_with("night 600\n")
    replay = replay_at_dawn("budi")
    expect replay.ends_with("replay done\n") and not replay.contains("sini")
    expect not replay.contains("relay_fault")
  })
}

test "a player who leaves while memory is short still frees their name" with scenarios {
  with_four_rooms(() => {
    _ = start_night()
    runtime.simulate_memory_shortage(true)
    close("ayu")
    wait(1s)
    runtime.simulate_memory_shortage(false)
    ending = receive("budi")
    expect ending.starts_with("end relay_fault\nreplay 0.0 lamp a\n")
    expect ending.ends_with("replay done\nparty budi\n")
    expect send("ayu", "join rumah ayu\n") == "party budi ayu\n"
  })
}

test "a player who flees while memory is short isn't refused" with scenarios {
  with_four_rooms(() => {
    _ = start_night()
    runtime.simulate_memory_shortage(true)
    ending = send("ayu", "go ab\n")
    expect ending.starts_with("end relay_fault\nreplay 0.0 lamp a\n")
    expect ending.ends_with("replay 0.0 woke budi c\nreplay done\n")
    expect receive("budi") == ending
  })
}

type Step = go_ab | go_bc | go_cd | open_ab | open_bc | open_cd

// ayu has closed a door, and then tries these steps. Returns the replies.
fn try_steps(steps: [Step], short_from: Int) -> List<Text> {
  var replies = List<Text>()
  with_four_rooms(() => {
    _ = start_night()
    _ = send("ayu", "close ab\n")
    for at, step in steps {
      runtime.simulate_memory_shortage(at >= short_from)
      replies.push(send("ayu", "{step.name.replace("_", " ")}\n"))
    }

    runtime.simulate_memory_shortage(false)
    if replies.first_where(reply => reply.starts_with("end ")) is some(ending) {
      expect receive("budi").ends_with(ending)
    }
  })

  replies
}

test "whenever memory runs short, a step is handled as usual or the night ends" (steps: [Step; 4])
    with scenarios {
  usual = try_steps(steps, short_from: steps.size)
  replies = try_steps(steps, short_from: each(0..4))
  ended_at = replies.find_where(reply => reply.starts_with("end relay_fault\n")) else steps.size
  expect replies[..ended_at] == usual[..ended_at]
  if ended_at < steps.size {
    expect replies[ended_at].ends_with("replay done\n")
    expect replies[ended_at + 1..].all(reply => reply.starts_with("error no_night "))
  }
}
