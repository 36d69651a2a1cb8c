// These tests run the real main on a simulated network and clock, so a wait takes no time and a
// race can be repeated.
import tasks
import server/scenarios { checkpoint, close, send_sigterm, wait, write_bytes }

// Four rooms in a row.
const corridor = """
  doorway ab a b open
  doorway bc b c archway
  doorway cd c d open
  """

fn with_server(scenario: fn()) {
  scenarios.run(
    main,
    settings: ["--listen", "127.0.0.1:8090", "--plan", "test.plan"],
    files: [("test.plan", corridor)],
    scenario,
  )
}

// Sends text on the named connection, which stays open, and returns what arrives at once.
fn send(connection: Str, text: Str) -> Text {
  write_bytes(connection, text, 100ms).bytes().utf8_lossy()
}

fn receive(connection: Str) -> Text { send(connection, "") }

test "a party sees who comes and goes, and other houses don't" with scenarios {
  with_server(() => {
    expect send("ayu", "join rumah ayu\n") == "party ayu\n"
    expect send("other", "join villa ayu\n") == "party ayu\n"
    expect send("budi", "join rumah budi\r\n") == "party ayu budi\n"
    expect receive("ayu") == "party ayu budi\n"

    expect write_bytes("ayu", "quit\n", 1s).is_closed()
    expect receive("budi") == "party budi\n"
    expect receive("other") == ""
  })
}

test "a dropped connection frees its name" with scenarios {
  with_server(() => {
    _ = send("first", "join rumah ayu\n")
    expect send("second", "join rumah ayu\n").starts_with("error name_taken ")
    close("first")
    wait(1s)
    expect send("third", "join rumah ayu\n") == "party ayu\n"
  })
}

test "a bad first line closes the connection, and a later one doesn't" with scenarios {
  with_server(() => {
    reply = write_bytes("stranger", "hello\njoin rumah ayu\n", 1s)
    expect reply.bytes() == "error bad_command that isn't a command\n" and reply.is_closed()

    _ = send("ayu", "join rumah ayu\n")
    expect send("ayu", "\nhello\n") == "error bad_command that isn't a command\n"
    expect send("ayu", "join villa ayu\n").starts_with("error already_joined ")
  })
}

test "a line over the limit closes the connection" with scenarios {
  with_server(() => {
    _ = send("ayu", "join rumah ayu\n")
    reply = write_bytes("ayu", "{"a".repeat(513)}\n", 1s)
    expect reply.bytes().starts_with("error line_too_long ") and reply.is_closed()
  })
}

test "of the clients that ask for one name at once, one gets it" with scenarios {
  with_server(() => {
    replies = simulate(only: [], () => tasks.map_index(3, i => send("c{i}", "join rumah ayu\n")))
    expect replies.count(reply => reply == "party ayu\n") == 1
    expect replies.count(reply => reply.starts_with("error name_taken ")) == 2
  })
}

test "a house holds eight players" with scenarios {
  with_server(() => {
    for i in 0..8 {
      expect send("c{i}", "join rumah p{i}\n").starts_with("party ")
    }

    expect send("c8", "join rumah p8\n").starts_with("error house_full ")
  })
}

test "a silent player stays, and doesn't hold up a shutdown" with scenarios {
  with_server(() => {
    _ = send("ayu", "join rumah ayu\n")
    wait(10m)
    since = checkpoint()
    send_sigterm()
    expect receive("ayu").starts_with("error shutting_down ")
    expect since.exit_codes() == [0]
    elapsed_ms = checkpoint().at - since.at
    expect elapsed_ms < 1000
  })
}

test "the map is the plan that the relay was given" with scenarios {
  with_server(() => {
    _ = send("ayu", "join rumah ayu\n")
    expect send("ayu", "map\n") == "map ab a b open\nmap bc b c archway\nmap cd c d open\n"
  })
}
