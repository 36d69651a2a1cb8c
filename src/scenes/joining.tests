// Scenes in which players join and leave a house.
import tasks
import server/scenarios { close, wait, write_bytes }
import ./relay { join, receive, send, start_night, with_four_rooms }
import ./seed_4 { with_seed_4 }

test "a party sees who comes and goes, and other houses don't" with scenarios {
  with_four_rooms(() => {
    expect send("ayu", "join rumah ayu\n") == "party ayu\n"
    expect send("other", "join villa ayu\n") == "party ayu\n"
    expect send("budi", "join rumah budi\r\n") == "party ayu budi\n"
    expect receive("ayu") == "party ayu budi\n"

    expect write_bytes("ayu", "quit\n", 1s).is_closed()
    expect receive("budi") == "party budi\n"
    expect receive("other") == ""
  })
}

test "a dropped connection frees its name" with scenarios {
  with_four_rooms(() => {
    _ = send("first", "join rumah ayu\n")
    expect send("second", "join rumah ayu\n").starts_with("error name_taken ")
    close("first")
    wait(1s)
    expect send("third", "join rumah ayu\n") == "party ayu\n"
  })
}

test "a bad first line closes the connection, and a later one doesn't" with scenarios {
  with_four_rooms(() => {
    reply = write_bytes("stranger", "hello\njoin rumah ayu\n", 1s)
    expect reply.bytes() == "error bad_command that isn't a command\n" and reply.is_closed()

    _ = send("ayu", "join rumah ayu\n")
    expect send("ayu", "\nhello\n") == "error bad_command that isn't a command\n"
    expect send("ayu", "join villa ayu\n").starts_with("error already_joined ")
  })
}

test "a client that hasn't joined is told nothing of a night" with scenarios {
  with_four_rooms(() => {
    _ = start_night()
    reply = write_bytes("stranger", each("look\n", "map\n", "shout halo\n", "recall ayu\n"), 1s)
    expect reply.bytes() == "error not_joined begin with: join HOUSE NAME\n" and reply.is_closed()
    expect receive("budi") == ""
  })
}

test "a minute's silence closes a connection before a join, or partway through a line"
    with scenarios {
  with_four_rooms(() => {
    _ = send("ayu", each("", "join rumah", "join rumah ayu\nsay ha"))
    expect not write_bytes("ayu", "", 58s).is_closed()
    expect write_bytes("ayu", "", 5s).is_closed()
  })
}

test "of the clients that ask for one name at once, one gets it" with scenarios {
  with_four_rooms(() => {
    replies = simulate(only: [], () => tasks.map_index(3, i => send("c{i}", "join rumah ayu\n")))
    expect replies.count(reply => reply == "party ayu\n") == 1
    expect replies.count(reply => reply.starts_with("error name_taken ")) == 2
  })
}

test "a house holds eight players" with scenarios {
  with_four_rooms(() => {
    for i in 0..8 {
      expect send("c{i}", "join rumah p{i}\n").starts_with("party ")
    }

    expect send("c8", "join rumah p8\n").starts_with("error house_full ")
  })
}

test "a join is refused for a night under way, then for its name, and the party isn't told"
    with scenarios {
  with_seed_4(() => {
    (has_started, wanted, code) = each(
      (false, "p0", "name_taken"),
      (true, "p0", "night_under_way"),
      (true, "p8", "night_under_way"),
    )
    party = ["p0", "p1", "p2", "p3", "p4", "p5", "p6", "p7"]
    join(party)
    if has_started { _ = send("p0", "start\n") }
    for name in party { _ = receive(name) }

    reply = write_bytes("ninth", "join rumah {wanted}\n", 1s)
    expect reply.bytes().starts_with("error {code} ") and reply.is_closed()
    for name in party { expect receive(name) == "" }
  })
}

test "a house that everyone leaves in the night is closed" with scenarios {
  with_four_rooms(() => {
    _ = start_night()
    close("ayu")
    expect receive("budi") == "party budi\n"
    close("budi")
    wait(11m)
    expect send("citra", "join rumah citra\n") == "party citra\n"
  })
}
