// Runs the built relay with little memory and the largest plan. As many houses as it lets in start,
// recall, look and ask for the map, and nobody may be refused or dropped.
import exec
import io
import net
import settings
import tasks

const houses = 84
const doorways = 2_000

unique type Client { socket: net.Conn, received: Text = "" }

fn Client.read_until(edit self, wanted: Str) {
  while not @received.contains(wanted) {
    @received.add((@socket.next() else panic("a player was dropped")).utf8_lossy())
    if @received.contains("error ") { panic("a player was refused") }
  }
}

fn join(port: net.Port, house: Int, player: Str) -> Client {
  var client = Client { socket: net.connect("127.0.0.1", port) }
  client.socket.add("join h{house} {player}\n")
  client.read_until("party ")
  client
}

fn Client.play(edit self) {
  @read_until("\nroom ")
  @socket.add("recall budi\nlook\nmap\n")
  @read_until("recall done\n")
  @read_until("replay done\n")
  if @received.count("\nroom ") != 2 { panic("a look wasn't answered") }
  if @received.count("\nmap ") != doorways { panic("a map isn't whole") }
  if not @received.contains("\nend dawn\n") { panic("a night was cut short") }
}

// The plan is a row of rooms, whose names have at least this many digits.
fn play_on_plan(port: net.Port, digits: Int) {
  program = Env.get("PROGRAM") else panic("PROGRAM isn't set")
  numbers = List.filled_by(doorways + 1, n => n.zero_pad(digits))
  lines = List.filled_by(
    doorways,
    n => "doorway d{numbers[n + 1]} r{numbers[n]} r{numbers[n + 1]} open\n",
  )
  io.save("row.plan", lines.join(""))

  // Dawn comes before the creature could take anyone.
  options = ["--listen", "127.0.0.1:{port}", "--plan", "row.plan", "--night", "7s"]
  :started(server) = exec.start(exec.any_program(program, options), exec.Start {
    output: :pipe,
    error: :inherit,
    settings: [exec.EnvVar { name: "STET_MEMORY", value: "64M" }],
  }) else panic("the relay didn't start")

  if Exec.stream(server, :output)?.next() is none { panic("the relay didn't start") }

  var clients = List<Client>()
  for house in 0..houses {
    for player in ["ayu", "budi"] { clients.push(join(port, house, player)) }
  }

  for house in 0..houses { clients[2 * house].socket.add("start\n") }
  tasks.each(edit clients, (_, client) => client.play())
  if exec.stop(server, :term, 10s) is not :exited(0) { panic("the relay didn't stop cleanly") }
}

fn main() {
  port = settings.port("PORT") else panic("PORT isn't set")
  for digits in [1, 31] { play_on_plan(port, digits) }
}
