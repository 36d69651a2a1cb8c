// Scenes of an ordinary night, from its start to its end.
import tasks
import server/scenarios { wait, write_bytes }
import ./relay { join, receive, send, start_night, wait_until, with_four_rooms }
import ./seed_4 { with_night, with_seed_4 }

test "the map is the plan that the relay was given" with scenarios {
  with_four_rooms(() => {
    _ = send("ayu", "join rumah ayu\n")
    expect send("ayu", "map\n") == "map ab a b open\nmap bc b c archway\nmap cd c d open\n"
  })
}

test "a night needs two players, and nobody joins or restarts it" with scenarios {
  with_four_rooms(() => {
    _ = send("alone", "join villa ayu\n")
    expect send("alone", "start\n").starts_with("error too_few_players ")
    expect send("alone", each("look\n", "go ab\n", "chant api\n")).starts_with("error no_night ")

    _ = start_night()
    expect send("budi", "start\n").starts_with("error night_under_way ")
    expect send("citra", "join rumah citra\n").starts_with("error night_under_way ")
  })
}

test "if everyone starts at once, each is told of the night before they're refused" with scenarios {
  with_four_rooms(() => {
    _ = tasks.map_index(40, house => {
      names = List.filled_by(8, i => "h{house} p{i}")
      for name in names { _ = send(name, "join {name}\n") }
      for name in names { _ = receive(name) }
      replies = tasks.map(names, name => send(name, "start\n"))
      expect replies.all(
        reply => reply.starts_with("night 600\n") and reply.count("night 600") == 1
      )
      expect replies.count(reply => reply.contains("\nerror night_under_way ")) == 7
    })
  })
}

test "two players wake apart, meet, and escape at the lamp" with scenarios {
  with_four_rooms(() => {
    openings = start_night().openings
    expect openings[0] == "night 600\nroom b\ndoorway ab open a\ndoorway bc archway c\n"
    expect openings[1] == "night 600\nroom c\ndoorway bc archway b\ndoorway cd open d\n"

    expect send("budi", "go bc\n") == "room b\ndoorway ab open a\ndoorway bc archway c\nwith ayu\n"
    expect send("ayu", "go ab\n") == "came budi bc\nroom a\ndoorway ab open b\nlamp\n"
    expect send("ayu", "close ab\nlook\n") == "door ab closed\nroom a\ndoorway ab closed b\nlamp\n"
    expect send("budi", "go ab\n")
      == "went ayu ab\ndoor ab closed\nerror door_closed that door is closed\n"
    expect send("budi", "open ab\ngo ab\n")
      .contains("lamp\nwith ayu\nend escaped ayu budi\nreplay ")
  })
}

test "if two players close one door at once, it closes once" with scenarios {
  with_four_rooms(() => {
    _ = start_night()
    _ = send("budi", "go bc\n")
    _ = receive("ayu")
    players = ["ayu", "budi"]
    replies = simulate(only: [], () => tasks.map_index(2, i => send(players[i], "close ab\n")))
    refused = "door ab closed\nerror door_closed that door is closed\n"
    expect replies.sorted() == ["door ab closed\n", refused]
  })
}

test "a closed door isn't on the map, in another house or in the next night" with scenarios {
  with_seed_4(["--night", "3s"], () => {
    for name in ["ayu", "budi"] { _ = send("other {name}", "join villa {name}\n") }
    _ = send("other budi", "start\n")
    _ = start_night()
    expect send("budi", "close front-door\nlook\n")
      == "door front-door closed\nroom teras\ndoorway front-door closed ruang-tamu\n"
    expect send("budi", "map\n").starts_with("map front-door teras ruang-tamu open\n")

    teras = "room teras\ndoorway front-door open ruang-tamu\n"
    expect send("other budi", "look\n") == teras
    wait(3s)
    expect receive("budi").starts_with("end dawn\n")
    expect send("budi", "start\n") == "night 3\n{teras}"
  })
}

test "a listener is told the doorway, and loses words to a closed door" with scenarios {
  with_four_rooms(() => {
    _ = start_night()
    _ = send("ayu", "go ab\n")
    _ = receive("budi")
    words = "satu dua tiga empat lima enam tujuh delapan sembilan sepuluh"
    expect send("ayu", "shout {words}\n") == "said shout {words}\n"
    expect receive("budi") == "hear ayu bc {words}\n"

    _ = send("ayu", "close ab\nshout {words}\n")
    expect receive("budi") == "hear ayu bc satu dua tiga empat ... enam tujuh delapan ... sepuluh\n"
    _ = send("ayu", "say {words}\nwhisper {words}\n")
    expect receive("budi") == ""
  })
}

test "words are split at any run of blanks, a spoken gap is a word, and commands are lower-case"
    with scenarios {
  with_night(() => {
    expect send("budi", "go front-door\ngo carved-arch\ngo dark-arch\n").ends_with("with ayu\n")
    _ = receive("ayu")
    expect send("ayu", "whisper\taku-di-sini   ...\t\t... \t cepat \n")
      == "said whisper aku-di-sini ... ... cepat\n"
    expect receive("budi") == "hear ayu here aku-di-sini ... ... cepat\n"
    expect send("ayu", "SAY halo\n") == "error bad_command that isn't a command\n"
  })
}

test "players who speak at once are heard in the same order by everyone" with scenarios {
  with_four_rooms(() => {
    _ = start_night()
    players = ["ayu", "budi"]
    replies =
      simulate(only: [], () => tasks.map_index(2, i => send(players[i], "shout {players[i]}\n")))
    ayu_first: List<Text> = [
      "said shout ayu\nhear budi bc budi\n",
      "hear ayu bc ayu\nsaid shout budi\n",
    ]
    budi_first: List<Text> = [
      "hear budi bc budi\nsaid shout ayu\n",
      "said shout budi\nhear ayu bc ayu\n",
    ]
    expect replies == ayu_first or replies == budi_first
  })
}

test "the creature takes players who stand alone, and the night ends with the last" with scenarios {
  with_four_rooms(() => {
    _ = start_night()
    wait(15s)
    expect receive("budi") == "creature here\ntaken\n"
    expect send("budi", "shout tolong\n").starts_with("error taken ")
    wait(15s)
    expect receive("ayu").starts_with("creature here\ntaken\nend nobody_left\n")
    expect receive("budi").ends_with(" taken ayu b\nreplay done\n")
  })
}

test "a player who has been taken can't act, but still gets the map, the party and the replay"
    with scenarios {
  with_night(() => {
    _ = send("ayu", "go dark-arch\ngo bead-curtain\n")
    wait(5500ms)
    expect receive("ayu") == "taken\n"
    map = send("ayu", "map\n")
    expect map.lines().size == 15 and map.lines().all(line => line.starts_with("map "))
    for line in ["go bead-curtain\n", "close iron-door\n"] {
      expect send("ayu", line).starts_with("error taken ")
    }

    expect send("ayu", "start\n").starts_with("error night_under_way ")

    _ = send("budi", "quit\n")
    ending = receive("ayu")
    expect ending.starts_with("party ayu\nend nobody_left\nreplay ")
    expect ending.contains("replay 5.5 taken ayu dapur\n")
    expect ending.ends_with(" left budi\nreplay done\n")
  })
}

test "dawn comes on time, and then the party can play again" with scenarios {
  with_four_rooms(() => {
    _ = start_night()
    _ = send("budi", "go bc\n")  // They're safe together.
    wait(598s)
    expect not receive("ayu").contains("end ")
    wait(2s)
    expect receive("ayu").contains("end dawn\n")
    expect send("ayu", "start\n").starts_with("night 600\n")
  })
}

test "a night's length is announced in whole seconds, but dawn keeps the fraction" with scenarios {
  with_seed_4(["--night", "1500ms"], () => {
    join(["ayu", "budi"])
    nightfall = Clock.monotonic()
    expect send("budi", "start\n").starts_with("night 1\n")
    wait_until(nightfall + 1490ms)
    expect write_bytes("budi", "", 1ms).bytes().is_empty()
    expect write_bytes("budi", "", 20ms).bytes().starts_with("end dawn\n")
  })
}
