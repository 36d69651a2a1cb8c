// Scenes in which the creature calls, and lies in wait for whoever comes.
import server/scenarios { close, wait }
import ./relay { receive, replay_at_dawn, send, wait_until }
import ./seed_4 { stolen, with_creature_waiting, with_stolen_shout }

test "a stolen shout lures a player, and only the replay shows that it was fake" with scenarios {
  with_stolen_shout(_ => {
    expect receive("budi") == "hear ayu front-door budi aku di sini cepat ikuti suaraku ... takut\n"
    wait(12s)
    expect receive("budi") == "hear ayu front-door {stolen}\n"
    expect receive("ayu") == ""
    expect send("budi", "go front-door\ngo carved-arch\n").ends_with("creature here\ntaken\n")

    close("ayu")
    replay = receive("budi")
    expect replay.contains(" spoke ayu lorong shout {stolen}\n")
    expect replay.contains("replay 10.7 faked ayu ruang-makan shout {stolen}\n")
    expect replay.contains("replay 10.7 fooled budi front-door {stolen}\n")
  })
}

test "a player who heard the call is taken at once" with scenarios {
  with_creature_waiting(nightfall => {
    _ = send("budi", "go front-door\n")
    wait_until(nightfall + 13s)
    expect send("budi", "go carved-arch\n").ends_with("creature here\ntaken\n")
  })
}

test "a player who never heard the call can walk in and flee" with scenarios {
  with_creature_waiting(nightfall => {
    view = send("ayu", "go dark-arch\n")
    expect view.starts_with("room ruang-makan\n") and view.ends_with("creature here\n")
    wait_until(nightfall + 14s)
    expect send("ayu", "go dark-arch\n").starts_with("room lorong\n")
    wait_until(nightfall + 20s)
    expect send("ayu", "look\n").contains("room lorong\n")
  })
}

test "a player who never heard the call, but walks in and stays, is taken at its next turn"
    with scenarios {
  with_creature_waiting(nightfall => {
    _ = send("ayu", "go dark-arch\n")
    wait_until(nightfall + 17s)
    expect receive("ayu") == "taken\n"
    expect replay_at_dawn("budi").contains("replay 16.5 taken ayu ruang-makan\n")
  })
}

test "a player who walks in and is spared still ends the creature's wait" with scenarios {
  with_creature_waiting(nightfall => {
    _ = send("ayu", "go dark-arch\n")
    wait_until(nightfall + 13s)
    _ = send("ayu", "go dark-arch\n")
    wait_until(nightfall + 13500ms)
    _ = send("budi", "go front-door\n")
    wait_until(nightfall + 14s)
    expect send("budi", "go carved-arch\n").ends_with("creature here\n")
    wait_until(nightfall + 17500ms)
    expect receive("budi") == ""
  })
}
