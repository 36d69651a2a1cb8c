// Scenes in which a player recalls what they've heard.
import tasks
import server/scenarios { wait }
import ../refusal { Refusal }
import ./relay { join, receive, replay_at_dawn, send }
import ./seed_4 { stolen, to_loteng, with_charm, with_night, with_seed_4, with_stolen_shout }

const pieces: List<Text> = [
  "ayu iron-door ular ... besi",
  "ayu iron-door ular ... mata besi",
  "ayu iron-door ... mata besi",
  "ayu iron-door ... ikan mata ...",
]

// ayu has shouted her charm four times from loteng, and budi has heard those pieces at the lamp.
fn with_pieces(play: fn()) {
  with_charm(seals: none, charm => {
    for _ in 0..4 { _ = send("ayu", "shout {charm}\n") }
    expect receive("budi") == pieces.map(piece => "hear {piece}\n").join("")
    play()
  })
}

fn speech_times(replay: Str) -> List<Text> {
  replay.lines().filter_map(line => {
    ["replay", time, "spoke", ..] = line.words().list() else return none
    Text(time)
  })
}

fn speech_times_at_dawn() -> List<Text> { speech_times(replay_at_dawn("budi")) }

fn listing(times: [Text], heard: [Text]) -> Text {
  List.filled_by(heard.size, i => "recall {times[i]} {heard[i]}\n").join("") + "recall done\n"
}

test "a friend's pieces are recalled with the replay's times, and she isn't told" with scenarios {
  with_pieces(() => {
    reply = send("budi", "recall ayu\n")
    expect send("budi", "recall ayu\n") == reply
    expect receive("ayu") == ""
    expect reply == listing(speech_times_at_dawn(), pieces)
  })
}

test "a sixth line pushes out the first, and one that's out of earshot doesn't count"
    with scenarios {
  with_pieces(() => {
    for line in [
      "shout budi kamu dengar tidak",
      "shout cepat baca mantra itu",
      "whisper aku takut",
    ] {
      _ = send("ayu", "{line}\n")
    }

    _ = receive("budi")
    reply = send("budi", "recall ayu\n")
    heard = pieces + ["ayu iron-door ... kamu dengar ...", "ayu iron-door ... baca ... itu"]
    expect reply == listing(speech_times_at_dawn()[1..], heard[1..])
  })
}

test "doors, steps and the speaker's quitting change nothing that was heard" with scenarios {
  with_pieces(() => {
    _ = send("budi", "close iron-door\n{to_loteng}")
    _ = send("ayu", "whisper aku takut\nquit\n")
    expect receive("budi").contains("party budi\n")
    reply = send("budi", "recall ayu\n")
    expect reply == listing(speech_times_at_dawn(), pieces + ["ayu here aku takut"])
  })
}

test "a chant is recalled, but nothing is for my own name or a stranger's" with scenarios {
  with_pieces(() => {
    _ = send("budi", "chant ULAR ikan mata besi\n")
    for name in ["budi", "citra"] { expect send("budi", "recall {name}\n") == "recall done\n" }
    _ = receive("ayu")
    reply = send("ayu", "recall budi\n")
    expect reply == listing(speech_times_at_dawn()[4..], ["budi attic-hatch ... ikan mata ..."])
  })
}

test "a recall needs exactly one name that's well formed" with scenarios {
  with_pieces(() => {
    expect send("budi", each("recall\n", "recall ayu budi\n")) == Refusal.bad_command.line()
    expect send("budi", "recall Ayu\n") == Refusal.bad_name.line()
  })
}

test "a recall needs a night, isn't in its replay, and has nothing of the night before"
    with scenarios {
  with_seed_4(["--night", "5s"], () => {
    join(["ayu", "budi"])
    expect send("budi", "recall ayu\n") == Refusal.no_night.line()
    _ = send("budi", "start\n")
    _ = send("ayu", "say halo\n")
    expect receive("budi") == "hear ayu front-door ...\n"
    reply = send("budi", "recall ayu\n")

    wait(5s)
    replay = receive("budi")
    expect reply == listing(speech_times(replay), ["ayu front-door ..."])
    expect replay.ends_with(" heard budi front-door ...\nreplay done\n")
    expect send("budi", "recall ayu\n") == Refusal.no_night.line()

    _ = send("budi", "start\n")
    expect send("budi", "recall ayu\n") == "recall done\n"
    _ = send("ayu", "say halo\n")
    expect send("budi", "recall ayu\n")
      == "hear ayu front-door ...\nrecall 0.2 ayu front-door ...\nrecall done\n"
  })
}

test "a player who has been taken can't recall" with scenarios {
  with_night(() => {
    _ = send("ayu", "go dark-arch\ngo bead-curtain\n")
    wait(5500ms)
    expect receive("ayu") == "taken\n"
    expect send("ayu", "recall budi\n") == Refusal.taken.line()
  })
}

test "if a friend speaks just as I recall, it's listed only if I've heard it" with scenarios {
  with_pieces(() => {
    (_, reply) = simulate(
      only: [],
      () => tasks.all(() => send("ayu", "shout cepat\n"), () => send("budi", "recall ayu\n")),
    )
    expect reply.count("hear ayu ") == 1
    expect reply.count("recall ") == if reply.starts_with("hear ") { 6 } else { 5 }
  })
}

test "a call is recalled as her speech would be, even after she quits" with scenarios {
  with_stolen_shout(_ => {
    wait(10s)
    _ = send("ayu", each("", "quit\n"))
    _ = receive("budi")
    expect send("budi", "recall ayu\n") == """
      recall 2.0 ayu front-door budi aku di sini cepat ikuti suaraku ... takut
      recall 10.7 ayu front-door {stolen}
      recall done

      """
  })
}
