// These tests run the real main on a simulated network and clock, so a wait takes no time and a
// race can be repeated.
import tasks
import server/scenarios { close, wait, write_bytes }
import ./scenes/relay {
  join, receive, replay_at_dawn, send, start_night, wait_until, with_four_rooms, with_relay,
}
import ./scenes/seed_4 { stolen, with_creature_waiting, with_night, with_seed_4, with_stolen_shout }

test "the map is the plan that the relay was given" with scenarios {
  with_four_rooms(() => {
    _ = send("ayu", "join rumah ayu\n")
    expect send("ayu", "map\n") == "map ab a b open\nmap bc b c archway\nmap cd c d open\n"
  })
}

test "two players wake apart, meet, and escape at the lamp" with scenarios {
  with_four_rooms(() => {
    openings = start_night().openings
    expect openings[0] == "night 600\nroom b\ndoorway ab open a\ndoorway bc archway c\n"
    expect openings[1] == "night 600\nroom c\ndoorway bc archway b\ndoorway cd open d\n"

    expect send("budi", "go bc\n") == "room b\ndoorway ab open a\ndoorway bc archway c\nwith ayu\n"
    expect send("ayu", "go ab\n") == "came budi bc\nroom a\ndoorway ab open b\nlamp\n"
    expect send("ayu", "close ab\nlook\n") == "door ab closed\nroom a\ndoorway ab closed b\nlamp\n"
    expect send("budi", "go ab\n")
      == "went ayu ab\ndoor ab closed\nerror door_closed that door is closed\n"
    expect send("budi", "open ab\ngo ab\n")
      .contains("lamp\nwith ayu\nend escaped ayu budi\nreplay ")
  })
}

test "a night needs two players, and nobody joins or restarts it" with scenarios {
  with_four_rooms(() => {
    _ = send("alone", "join villa ayu\n")
    expect send("alone", "start\n").starts_with("error too_few_players ")
    expect send("alone", each("look\n", "go ab\n", "chant api\n")).starts_with("error no_night ")

    _ = start_night()
    expect send("budi", "start\n").starts_with("error night_under_way ")
    expect send("citra", "join rumah citra\n").starts_with("error night_under_way ")
  })
}

test "dawn comes on time, and then the party can play again" with scenarios {
  with_four_rooms(() => {
    _ = start_night()
    _ = send("budi", "go bc\n")  // They're safe together.
    wait(598s)
    expect not receive("ayu").contains("end ")
    wait(2s)
    expect receive("ayu").contains("end dawn\n")
    expect send("ayu", "start\n").starts_with("night 600\n")
  })
}

test "if two players close one door at once, it closes once" with scenarios {
  with_four_rooms(() => {
    _ = start_night()
    _ = send("budi", "go bc\n")
    _ = receive("ayu")
    players = ["ayu", "budi"]
    replies = simulate(only: [], () => tasks.map_index(2, i => send(players[i], "close ab\n")))
    refused = "door ab closed\nerror door_closed that door is closed\n"
    expect replies.sorted() == ["door ab closed\n", refused]
  })
}

test "if everyone starts at once, each is told of the night before they're refused" with scenarios {
  with_four_rooms(() => {
    _ = tasks.map_index(40, house => {
      names = List.filled_by(8, i => "h{house} p{i}")
      for name in names { _ = send(name, "join {name}\n") }
      for name in names { _ = receive(name) }
      replies = tasks.map(names, name => send(name, "start\n"))
      expect replies.all(
        reply => reply.starts_with("night 600\n") and reply.count("night 600") == 1
      )
      expect replies.count(reply => reply.contains("\nerror night_under_way ")) == 7
    })
  })
}

test "a listener is told the doorway, and loses words to a closed door" with scenarios {
  with_four_rooms(() => {
    _ = start_night()
    _ = send("ayu", "go ab\n")
    _ = receive("budi")
    words = "satu dua tiga empat lima enam tujuh delapan sembilan sepuluh"
    expect send("ayu", "shout {words}\n") == "said shout {words}\n"
    expect receive("budi") == "hear ayu bc {words}\n"

    _ = send("ayu", "close ab\nshout {words}\n")
    expect receive("budi") == "hear ayu bc satu dua tiga empat ... enam tujuh delapan ... sepuluh\n"
    _ = send("ayu", "say {words}\nwhisper {words}\n")
    expect receive("budi") == ""
  })
}

test "players who speak at once are heard in the same order by everyone" with scenarios {
  with_four_rooms(() => {
    _ = start_night()
    players = ["ayu", "budi"]
    replies =
      simulate(only: [], () => tasks.map_index(2, i => send(players[i], "shout {players[i]}\n")))
    ayu_first: List<Text> = [
      "said shout ayu\nhear budi bc budi\n",
      "hear ayu bc ayu\nsaid shout budi\n",
    ]
    budi_first: List<Text> = [
      "hear budi bc budi\nsaid shout ayu\n",
      "said shout budi\nhear ayu bc ayu\n",
    ]
    expect replies == ayu_first or replies == budi_first
  })
}

test "the creature takes players who stand alone, and the night ends with the last" with scenarios {
  with_four_rooms(() => {
    _ = start_night()
    wait(15s)
    expect receive("budi") == "creature here\ntaken\n"
    expect send("budi", "shout tolong\n").starts_with("error taken ")
    wait(15s)
    expect receive("ayu").starts_with("creature here\ntaken\nend nobody_left\n")
    expect receive("budi").ends_with(" taken ayu b\nreplay done\n")
  })
}

// This is the first night that README.md shows.
test "a stolen shout lures a player, and only the replay shows that it was fake" with scenarios {
  with_stolen_shout(_ => {
    expect receive("budi") == "hear ayu front-door budi aku di sini cepat ikuti suaraku ... takut\n"
    wait(12s)
    expect receive("budi") == "hear ayu front-door {stolen}\n"
    expect receive("ayu") == ""
    expect send("budi", "go front-door\ngo carved-arch\n").ends_with("creature here\ntaken\n")

    close("ayu")
    replay = receive("budi")
    expect replay.contains(" spoke ayu lorong shout {stolen}\n")
    expect replay.contains("replay 10.7 faked ayu ruang-makan shout {stolen}\n")
    expect replay.contains("replay 10.7 fooled budi front-door {stolen}\n")
  })
}

test "a player who never heard the call can walk in and flee" with scenarios {
  with_creature_waiting(nightfall => {
    view = send("ayu", "go dark-arch\n")
    expect view.starts_with("room ruang-makan\n") and view.ends_with("creature here\n")
    wait_until(nightfall + 14s)
    expect send("ayu", "go dark-arch\n").starts_with("room lorong\n")
    wait_until(nightfall + 20s)
    expect send("ayu", "look\n").contains("room lorong\n")
  })
}

test "if they stay, they're taken at its next turn" with scenarios {
  with_creature_waiting(nightfall => {
    _ = send("ayu", "go dark-arch\n")
    wait_until(nightfall + 17s)
    expect receive("ayu") == "taken\n"
    expect replay_at_dawn("budi").contains("replay 16.5 taken ayu ruang-makan\n")
  })
}

test "a player who heard the call is taken at once" with scenarios {
  with_creature_waiting(nightfall => {
    _ = send("budi", "go front-door\n")
    wait_until(nightfall + 13s)
    expect send("budi", "go carved-arch\n").ends_with("creature here\ntaken\n")
  })
}

test "a player who is spared still ends its wait" with scenarios {
  with_creature_waiting(nightfall => {
    _ = send("ayu", "go dark-arch\n")
    wait_until(nightfall + 13s)
    _ = send("ayu", "go dark-arch\n")
    wait_until(nightfall + 13500ms)
    _ = send("budi", "go front-door\n")
    wait_until(nightfall + 14s)
    expect send("budi", "go carved-arch\n").ends_with("creature here\n")
    wait_until(nightfall + 17500ms)
    expect receive("budi") == ""
  })
}

const counting = "satu dua tiga empat lima enam tujuh delapan sembilan sepuluh"

// In the built-in house, ayu shouts at half a second, and budi closes these doors at 8 seconds.
// `check` gets what he heard of the shout, and the `hear` lines that he then got by 11 seconds.
fn with_stolen_count(night_seed: Int, doors: [Str], check: fn(Text, List<Text>)) {
  with_relay(["--seed", "{night_seed}"], () => {
    join(["ayu", "budi"])
    _ = send("budi", "start\n")
    wait(400ms)
    _ = send("ayu", "shout {counting}\n")
    shout = receive("budi")
    wait(7300ms)
    closing = send("budi", doors.map(door => "close {door}\n").join(""))
    expect doors.all(door => closing.contains("door {door} closed\n"))
    wait(2900ms)
    lines = receive("budi").lines().map(line => Text(line))
    check(shout, lines.filter(line => line.starts_with("hear ")))
  })
}

// The words in these `hear` lines that aren't among those allowed.
fn words_beyond(allowed: Str, heard: [Text]) -> List<Text> {
  heard
    .flat_map(line => line.words().map(word => Text(word))[3..])
    .filter(word => word != "..." and not allowed.words().has(word))
}

test "the creature calls through an open door without raising its voice" with scenarios {
  with_stolen_count(6, [], (shout, calls) => {
    expect shout == "hear ayu teak-door satu ... tiga empat lima enam tujuh ... sembilan sepuluh\n"
    expect calls == ["hear ayu low-door satu tiga ... lima enam tujuh ... sepuluh"]
    expect replay_at_dawn("budi").contains("replay 10.3 fooled budi low-door ")
  })
}

test "closing that door lets no more of the call through" with scenarios {
  with_stolen_count(6, ["low-door"], (_, calls) => {
    expect words_beyond("satu tiga lima enam tujuh sepuluh", calls) == []
  })
}

test "the creature calls through a door that it has forced" with scenarios {
  with_stolen_count(11, [], (_, calls) => {
    expect calls == ["hear ayu iron-door ... dua empat ... sembilan"]
    replay = replay_at_dawn("budi")
    expect replay.contains("replay 4.5 forced iron-door\n")
    expect replay.contains("replay 9.7 fooled budi iron-door ")
  })
}

test "closing the forced door again lets no more of the call through" with scenarios {
  with_stolen_count(11, ["iron-door", "back-door"], (_, calls) => {
    expect words_beyond("dua empat sembilan", calls) == []
  })
}

test "a closed door isn't on the map, in another house or in the next night" with scenarios {
  with_seed_4(["--night", "3s"], () => {
    for name in ["ayu", "budi"] { _ = send("other {name}", "join villa {name}\n") }
    _ = send("other budi", "start\n")
    _ = start_night()
    expect send("budi", "close front-door\nlook\n")
      == "door front-door closed\nroom teras\ndoorway front-door closed ruang-tamu\n"
    expect send("budi", "map\n").starts_with("map front-door teras ruang-tamu open\n")

    teras = "room teras\ndoorway front-door open ruang-tamu\n"
    expect send("other budi", "look\n") == teras
    wait(3s)
    expect receive("budi").starts_with("end dawn\n")
    expect send("budi", "start\n") == "night 3\n{teras}"
  })
}

test "words are split at any run of blanks, a spoken gap is a word, and commands are lower-case"
    with scenarios {
  with_night(() => {
    expect send("budi", "go front-door\ngo carved-arch\ngo dark-arch\n").ends_with("with ayu\n")
    _ = receive("ayu")
    expect send("ayu", "whisper\taku-di-sini   ...\t\t... \t cepat \n")
      == "said whisper aku-di-sini ... ... cepat\n"
    expect receive("budi") == "hear ayu here aku-di-sini ... ... cepat\n"
    expect send("ayu", "SAY halo\n") == "error bad_command that isn't a command\n"
  })
}

test "a player who has been taken can't act, but still gets the map, the party and the replay"
    with scenarios {
  with_night(() => {
    _ = send("ayu", "go dark-arch\ngo bead-curtain\n")
    wait(5500ms)
    expect receive("ayu") == "taken\n"
    map = send("ayu", "map\n")
    expect map.lines().size == 15 and map.lines().all(line => line.starts_with("map "))
    for line in ["go bead-curtain\n", "close iron-door\n"] {
      expect send("ayu", line).starts_with("error taken ")
    }

    expect send("ayu", "start\n").starts_with("error night_under_way ")

    _ = send("budi", "quit\n")
    ending = receive("ayu")
    expect ending.starts_with("party ayu\nend nobody_left\nreplay ")
    expect ending.contains("replay 5.5 taken ayu dapur\n")
    expect ending.ends_with(" left budi\nreplay done\n")
  })
}

test "a night's length is announced in whole seconds, but dawn keeps the fraction" with scenarios {
  with_seed_4(["--night", "1500ms"], () => {
    join(["ayu", "budi"])
    nightfall = Clock.monotonic()
    expect send("budi", "start\n").starts_with("night 1\n")
    wait_until(nightfall + 1490ms)
    expect write_bytes("budi", "", 1ms).bytes().is_empty()
    expect write_bytes("budi", "", 20ms).bytes().starts_with("end dawn\n")
  })
}
