// Runs the built relay with little memory and the largest plan, and as many houses as it lets in.
// Everyone starts, recalls, looks and asks for the map, and nobody may be refused or dropped.
import tasks
import ./support/client { Client, join_party, most_words }
import ./support/relay { Setup, with_relay }

const houses = 84
const doorways = 2_000

// A door may be in another room or closed already, and a slowed shout may come after the night.
const harmless = ["no_such_doorway", "door_closed", "no_night"]

fn play(edit client: Client, commands: Str) {
  _ = client.read_until("room ")
  client.send("recall budi\nlook\nmap\n")
  answers = client.read_until("map ")
  if not answers.has("recall done") or answers.count(line => line.starts_with("room ")) != 1 {
    panic("a recall or a look wasn't answered")
  }

  client.send(commands)
  night = client.read_until("replay done", harmless)
  is_cut_short = not commands.is_empty() and night.has("end replay_full")
  if not night.has("end dawn") and not is_cut_short { panic("a night ended badly") }
}

fn play_night(plan: [Text], night: Duration, commands: Str) {
  with_relay(Setup { plan: plan.join("\n"), night, memory: "64M" }, port => {
    var clients = List<Client>()
    for house in 0..houses {
      clients.append(join_party(port, "h{house}", ["ayu", "budi"]))
    }

    for house in 0..houses { clients[2 * house].send("start\n") }
    tasks.each(edit clients, (_, client) => play(edit client, commands))
  })
}

fn main() {
  // A row of rooms, where dawn comes before the creature could take anyone.
  row = List.filled_by(doorways, n => "doorway d{n + 1} r{n} r{n + 1} open")
  play_night(row, 7s, commands: "")

  // Three rooms with the longest names, where nobody is alone and the creature hears every shout.
  maze = List.filled_by(doorways, n => {
    "doorway {n.zero_pad(32)} {(n % 3).zero_pad(32)} {((n + 1) % 3).zero_pad(32)} open"
  })

  // One of these is in every room, and moving it gives the night its own copy of the plan.
  closing = "close {0.zero_pad(32)}\nclose {1.zero_pad(32)}\n"
  play_night(maze, 35s, commands: closing + "shout {most_words}\n".repeat(16))
}
