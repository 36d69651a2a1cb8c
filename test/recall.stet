// Runs the built relay with the most to recall: a full house with the longest names, in which
// everyone shouts the longest line six times, and then recalls everyone else.
import exec
import io
import net
import settings

const players = 8
const shouts = 6

// The players all wake in one room, where everyone hears everyone and nobody is taken.
const three_rooms = "doorway x a b archway\ndoorway y b c archway\n"

unique type Client { name: Text, socket: net.Conn, received: Text = "" }

fn Client.read_until(edit self, wanted: Str, times: Int = 1) {
  while @received.count(wanted) < times {
    @received.add((@socket.next() else panic("closed before sending {wanted}")).utf8_lossy())
  }
}

// With its command, this is a line of 512 bytes.
fn words(shout: Int) -> Text { "{"a ".repeat(252)}z{shout}" }

fn Client.check_recall(edit self, voice: Str) {
  @received.clear()
  @socket.add("recall {voice}\n")
  @read_until("recall done\n")

  // The creature follows the shouts, and may come or go at any time.
  lines = @received.lines().filter(line => line is not "creature here" | "creature gone")
  if lines.size != 6 { panic("a recall has {lines.size} lines") }
  for at in 0..5 {
    if not lines[at].ends_with(" {voice} here {words(shouts - 5 + at)}") { panic("{lines[at]}") }
  }
}

fn main() {
  program = Env.get("PROGRAM") else panic("PROGRAM isn't set")
  port = settings.port("PORT") else panic("PORT isn't set")
  io.save("small.plan", three_rooms)

  options = ["--listen", "127.0.0.1:{port}", "--plan", "small.plan"]
  :started(server) = exec.start(exec.any_program(program, options), exec.Start {
    output: :pipe,
    error: :inherit,
  }) else panic("the relay didn't start")

  if Exec.stream(server, :output)?.next() is none { panic("the relay didn't start") }

  names = List.filled_by(players, i => "{"p".repeat(31)}{i}")
  var party = names.map(name => Client { name, socket: net.connect("127.0.0.1", port) })
  for edit client in party {
    client.socket.add("join rumah {client.name}\n")
    client.read_until("party ")
  }

  party[0].socket.add("start\n")
  for edit client in party {
    client.read_until("room ")
    for shout in 0..shouts { client.socket.add("shout {words(shout)}\n") }
  }

  for edit client in party {
    client.read_until("{words(shouts - 1)}\n", times: players)
    for voice in names {
      if voice != client.name { client.check_recall(voice) }
    }
  }

  if exec.stop(server, :term, 10s) is not :exited(0) { panic("the relay didn't stop cleanly") }
}
