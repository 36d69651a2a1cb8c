// Runs the built relay with little memory, and a player in each loud house who reads a trickle.
// Those players have to be the ones who pay. Everyone else plays each night to its dawn.
import exec
import io
import net
import settings
import tasks

const loud_houses = 20
const nights = 40

// The players all wake in one room, where everyone hears everyone and nobody is taken.
const three_rooms = "doorway x a b archway\ndoorway y b c archway\n"

unique type Client { socket: net.Conn, unread: Text = "" }

// Returns all that's sent up to the next `wanted`.
fn Client.read_past(edit self, wanted: Str) -> Text {
  loop {
    (before, after) = @unread.cut_text(wanted)
    if after is some(rest) {
      found = Text(before)
      @unread = Text(rest)
      return found
    }

    @unread.add((@socket.next() else panic("a prompt reader was dropped")).utf8_lossy())
  }
}

// Returns none if the name is taken.
fn join(port: net.Port, house: Str, player: Int) -> Client? {
  var client = Client { socket: net.connect("127.0.0.1", port) }
  client.socket.add("join {house} {"p".repeat(31)}{player}\n")
  reply = client.read_past("\n")
  if reply.starts_with("error name_taken ") { return none }
  if not reply.starts_with("party ") { panic("{reply}") }
  client
}

fn join_party(port: net.Port, house: Str, size: Int) -> List<Client> {
  var party = List<Client>()
  for player in 0..size {
    party.push(join(port, house, player) else panic("a name stayed taken"))
  }

  party
}

fn play_night(edit party: [Client], speech: Str) {
  party[0].socket.add("start\n")
  loop {
    line = party[0].read_past("\n")
    if line.starts_with("night ") { break }
    if line.starts_with("error server_full ") { panic("`start` was refused") }
  }

  for client in party { client.socket.add(speech) }
  for edit client in party {
    night = client.read_past("replay done\n")
    if night.contains("error server_full ") { panic("a prompt reader was refused") }
    if not night.contains("end dawn\n") { panic("a night was cut short") }
  }
}

// The loud players come back for each night, which gives them a fresh burst of lines. So does the
// slow reader, whenever their name is free. Returns how many times they had been closed.
fn play_loudly(port: net.Port, house: Str) -> Int {
  shouts = "shout{" abcdefghi".repeat(50)}\n".repeat(2)
  var slow_readers = List<Client>()
  for _ in 0..nights {
    if join(port, house, 7) is some(reader) { slow_readers.push(reader) }
    var party = join_party(port, house, 7), trickle = List<u8>()
    play_night(edit party, shouts)
    _ = Net.read_some(slow_readers[slow_readers.size - 1].socket, edit trickle, 1000)
    for client in party {
      client.socket.add("quit\n")
      while client.socket.next() is not none {}
    }
  }

  slow_readers.size - 1
}

fn play_quietly(port: net.Port) {
  var party = join_party(port, "quiet", 2)
  for _ in 0..nights { play_night(edit party, "say halo\n") }
}

fn main() {
  program = Env.get("PROGRAM") else panic("PROGRAM isn't set")
  port = settings.port("PORT") else panic("PORT isn't set")
  io.save("small.plan", three_rooms)

  options = ["--listen", "127.0.0.1:{port}", "--plan", "small.plan", "--night", "1s"]
  :started(server) = exec.start(exec.any_program(program, options), exec.Start {
    output: :pipe,
    error: :inherit,
    settings: [exec.EnvVar { name: "STET_MEMORY", value: "64M" }],
  }) else panic("the relay didn't start")

  if Exec.stream(server, :output)?.next() is none { panic("the relay didn't start") }

  (_, closed) = tasks.all(
    () => play_quietly(port),
    () => tasks.map_index(loud_houses, house => play_loudly(port, "h{house}")).sum(),
  )

  if closed == 0 { panic("no slow reader was closed") }
  if exec.stop(server, :term, 10s) is not :exited(0) { panic("the relay didn't stop cleanly") }
}
