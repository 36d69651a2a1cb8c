// Runs the built relay at its largest: every house full, every player shouting the longest line,
// and a replay for all of them at dawn. Tests of behavior and races go in src/main.tests.
import exec
import io
import net
import settings
import tasks

const houses = 250
const players = 8

// In so small a house, everyone hears everyone.
const three_rooms = "doorway x a b archway\ndoorway y b c archway\n"

unique type Client { socket: net.Conn, received: Text = "" }

fn Client.read_until(edit self, wanted: Str) {
  while not @received.contains(wanted) {
    @received.add((@socket.next() else panic("closed before sending {wanted}")).utf8_lossy())
  }
}

fn join(port: net.Port, house: Str, player: Str) -> Client {
  var client = Client { socket: net.connect("127.0.0.1", port) }
  client.socket.add("join {house} {player}\n")
  client.read_until("\n")
  client
}

fn play_night(edit party: [Client]) {
  words = "a ".repeat(252) + "zz"  // With its command, this is a line of 512 bytes.
  party[0].socket.add("start\n")
  for edit client in party {
    client.read_until("room ")
    client.socket.add("shout {words}\n")
  }

  for edit client in party {
    client.read_until("replay done\n")
    heard =
      client.received.lines().count(line => line.starts_with("hear ") and line.ends_with(words))
    if heard != players - 1 { panic("a player heard {heard} shouts") }
    if client.received.count(" spoke ") != players { panic("a replay is missing a shout") }
  }
}

fn main() {
  program = Env.get("PROGRAM") else panic("PROGRAM isn't set")
  port = settings.port("PORT") else panic("PORT isn't set")
  io.save("small.plan", three_rooms)

  // Dawn comes before the creature's first turn.
  options = ["--listen", "127.0.0.1:{port}", "--plan", "small.plan", "--night", "4s"]
  :started(server) = exec.start(exec.any_program(program, options), exec.Start {
    output: :pipe,
    error: :inherit,
  }) else panic("the relay didn't start")

  if Exec.stream(server, :output)?.next() is none { panic("the relay didn't start") }

  var parties = List<List<Client>>()
  for house in 0..houses {
    var party = List<Client>()
    for player in 0..players { party.push(join(port, "h{house}", "p{player}")) }
    parties.push(party)
  }

  if not join(port, "one-more", "ayu").received.starts_with("error server_full ") {
    panic("the relay opened too many houses")
  }

  // Few start at once, so that even a slow machine relays every shout before dawn.
  tasks.each(edit parties, max_tasks: 50, (_, party) => play_night(edit party))
  if exec.stop(server, :term, 10s) is not :exited(0) { panic("the relay didn't stop cleanly") }
}
