// Plays one night twice on the real relay. In one, a call is the creature's, and in the other the
// friend really makes it. Nothing that the listener is sent may differ until the replay.
import tasks
import server/scenarios { close, wait }
import ./relay { join, replay_at_dawn, send }
import ./seed_4 { stolen, with_seed_4 }

// With this seed, the creature calls in ayu's voice from the room next to hers, at 10.7 seconds.
// If she is in there then, it keeps quiet.
fn play_ayu(is_real: Bool) {
  wait(2s)
  _ = send("ayu", "shout {stolen}\n")
  wait(8300ms)
  _ = send("ayu", if is_real { "go dark-arch\n" } else { "" })
  wait(100ms)
  _ = send("ayu", if is_real { "shout {stolen}\n" } else { "" })
  wait(800ms)
  _ = send("ayu", if is_real { "go dark-arch\n" } else { "" })

  // Which words this loses would show whether the two calls drew on the same random numbers.
  wait(1s)
  _ = send("ayu", "shout {stolen}\n")
}

// Each second, budi tries all that he can without leaving his room. Returns every reply.
fn play_budi(closes_door: Bool) -> List<Text> {
  var replies = List<Text>()
  for second in 0..14 {
    if closes_door and second == 5 { replies.push(send("budi", "close front-door\n")) }
    replies.push(send("budi", "look\nmap\nwhisper siapa itu\ngo nowhere\nrecall ayu\n"))
    wait(if closes_door and second == 5 { 800ms } else { 900ms })
  }

  replies
}

// Returns what budi was sent during the night, and then his replay.
fn play_night(is_real: Bool, closes_door: Bool) -> (List<Text>, Text) {
  var night = List<Text>(), replay = ""
  with_seed_4(() => {
    join(["ayu", "budi"])
    _ = send("ayu", "start\n")
    night = tasks.all(() => play_ayu(is_real), () => play_budi(closes_door)).1
    close("ayu")
    replay = replay_at_dawn("budi")
  })

  (night, replay)
}

test "a listener is sent the same, whether a call is fake or real" with scenarios {
  closes_door = each(false, true)
  (fake, fake_replay) = play_night(is_real: false, closes_door)
  (real, real_replay) = play_night(is_real: true, closes_door)
  expect fake == real
  expect fake.join("").count("hear ayu front-door ") == 3
  expect fake.join("").contains("recall 10.7 ayu front-door budi aku ")

  call = "ayu ruang-makan shout {stolen}\n"
  expect fake_replay.contains(" faked {call}") and not fake_replay.contains(" spoke {call}")
  expect real_replay.contains(" spoke {call}") and not real_replay.contains(" faked {call}")
}
