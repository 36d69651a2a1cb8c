// Scenes in which the relay gets SIGTERM.
import server/scenarios { checkpoint, send_sigterm, wait }
import ./relay { join, receive, send, start_night, with_four_rooms }
import ./seed_4 { stolen, with_creature_waiting }

const shutting_down = "error shutting_down the relay is shutting down\n"

test "a shutdown between nights sends only the error" with scenarios {
  with_four_rooms(() => {
    join(["ayu", "budi"])
    _ = receive("ayu")
    send_sigterm()
    for name in ["ayu", "budi"] { expect receive(name) == shutting_down }
  })
}

test "a shutdown sends everyone the replay, with its fakes" with scenarios {
  with_creature_waiting(_ => {
    since = checkpoint()
    send_sigterm()
    expect since.exit_codes() == [0]
    ending = receive("ayu")
    expect receive("budi") == ending
    expect ending.starts_with("end shutdown\nreplay 0.0 lamp ") and not ending.contains(" left ")
    expect ending.ends_with("""
      replay 10.7 faked ayu ruang-makan shout {stolen}
      replay 10.7 fooled budi front-door {stolen}
      replay done
      {shutting_down}
      """)
  })
}

test "a shutdown sends the replay to a player who was taken, whatever they've been sending"
    with scenarios {
  with_four_rooms(() => {
    _ = start_night()
    wait(15s)
    expect receive("budi").ends_with("taken\n")
    _ = send("budi", each("", "say ha", "look\n".repeat(100), "start\n".repeat(100)))
    simulate(only: [], send_sigterm)
    ending = receive("ayu")
    expect ending.starts_with("end shutdown\nreplay 0.0 lamp a\n")
    expect ending.ends_with(" taken budi c\nreplay done\n{shutting_down}")
    expect receive("budi").ends_with(ending)
  })
}

test "a silent player stays, and doesn't hold up a shutdown" with scenarios {
  with_four_rooms(() => {
    _ = send("ayu", "join rumah ayu\n")
    wait(10m)
    since = checkpoint()
    send_sigterm()
    expect receive("ayu").starts_with("error shutting_down ")
    expect since.exit_codes() == [0]
    elapsed_ms = checkpoint().at - since.at
    expect elapsed_ms < 1000
  })
}

test "a shutdown doesn't wait for a slowed client's backlog" with scenarios {
  with_four_rooms(() => {
    _ = send("ayu", "join rumah ayu\n{"look\n".repeat(100)}")
    since = checkpoint()
    send_sigterm()
    expect since.exit_codes() == [0]
    expect receive("ayu").contains("error shutting_down ")
    elapsed_ms = checkpoint().at - since.at
    expect elapsed_ms < 3000
  })
}
