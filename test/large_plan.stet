// Runs the built relay with little memory and the largest plan, and as many houses as it lets in.
// Everyone starts, recalls, looks and asks for the map, and nobody may be refused or dropped.
import exec
import io
import net
import settings
import tasks

const houses = 84
const doorways = 2_000

unique type Client { socket: net.Conn, received: Text = "" }

fn Client.read_until(edit self, wanted: Str) {
  while not @received.contains(wanted) {
    @received.add((@socket.next() else panic("a player was dropped")).utf8_lossy())
    if @received.contains("error server_full ") { panic("a player was refused") }
  }
}

fn join(port: net.Port, house: Int, player: Str) -> Client {
  var client = Client { socket: net.connect("127.0.0.1", port) }
  client.socket.add("join h{house} {player}\n")
  client.read_until("party ")
  client
}

fn Client.play(edit self, commands: Str) {
  @read_until("\nroom ")
  @socket.add("recall budi\nlook\nmap\n")
  @read_until("\nmap ")
  if not @received.contains("\nrecall done\n") or @received.count("\nroom ") != 2 {
    panic("a recall or a look wasn't answered")
  }

  @received.clear()
  @socket.add(commands)
  @read_until("replay done\n")
  is_cut_short = not commands.is_empty() and @received.contains("end replay_full\n")
  if not @received.contains("end dawn\n") and not is_cut_short { panic("a night ended badly") }
}

fn play_night(port: net.Port, plan: [Text], night: Duration, commands: Str) {
  program = Env.get("PROGRAM") else panic("PROGRAM isn't set")
  io.save("large.plan", plan.join("\n"))

  options = ["--listen", "127.0.0.1:{port}", "--plan", "large.plan", "--night", "{night}"]
  :started(server) = exec.start(exec.any_program(program, options), exec.Start {
    output: :pipe,
    error: :inherit,
    settings: [exec.EnvVar { name: "STET_MEMORY", value: "64M" }],
  }) else panic("the relay didn't start")

  if Exec.stream(server, :output)?.next() is none { panic("the relay didn't start") }

  var clients = List<Client>()
  for house in 0..houses {
    for player in ["ayu", "budi"] { clients.push(join(port, house, player)) }
  }

  for house in 0..houses { clients[2 * house].socket.add("start\n") }
  tasks.each(edit clients, (_, client) => client.play(commands))
  if exec.stop(server, :term, 10s) is not :exited(0) { panic("the relay didn't stop cleanly") }
}

fn main() {
  port = settings.port("PORT") else panic("PORT isn't set")

  // A row of rooms, where dawn comes before the creature could take anyone.
  row = List.filled_by(doorways, n => "doorway d{n + 1} r{n} r{n + 1} open")
  play_night(port, row, 7s, commands: "")

  // Three rooms with the longest names, where nobody is alone and the creature hears every shout.
  maze = List.filled_by(doorways, n => {
    "doorway {n.zero_pad(32)} {(n % 3).zero_pad(32)} {((n + 1) % 3).zero_pad(32)} open"
  })

  // One of these is in every room, and moving it gives the night its own copy of the plan.
  closing = "close {0.zero_pad(32)}\nclose {1.zero_pad(32)}\n"
  play_night(port, maze, 35s, commands: closing + "shout {"a ".repeat(252)}zz\n".repeat(16))
}
