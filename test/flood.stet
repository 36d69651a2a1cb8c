// Runs the built relay with little memory, while as many houses as it lets in shout as fast as
// they're allowed. Everyone has to get their replay, and a quiet house has to play as usual.
import exec
import io
import net
import settings
import tasks

const loud_houses = 100
const promised_players = 170  // what README.md says will fit in 64 MB
const night_seconds = 35

// The players all wake in one room, where everyone hears everyone and nobody is taken.
const three_rooms = "doorway x a b archway\ndoorway y b c archway\n"

unique type Client { socket: net.Conn, unread: Text = "", ending: Text = "" }

// Skips to the next line that begins this way, and returns it.
fn Client.next_line(edit self, start: Str) -> Text {
  loop {
    (line, rest) = @unread.cut('\n')
    if rest is none {
      @unread.add((@socket.next() else panic("dropped before `{start}`")).utf8_lossy())
      continue
    }

    found = Text(line)
    @unread = Text(rest else "")
    if found.starts_with(start) { return found }
    if found.starts_with("error ") and not found.starts_with("error no_night ") { panic("{found}") }
  }
}

// Returns those who were let in.
fn join_party(port: net.Port, house: Str, size: Int) -> List<Client> {
  var party = List<Client>()
  for player in 0..size {
    var client = Client { socket: net.connect("127.0.0.1", port) }
    client.socket.add("join {house} {"p".repeat(31)}{player}\n")
    reply = client.next_line("")
    if reply.starts_with("error server_full ") { break }
    if not reply.starts_with("party ") { panic("{reply}") }
    party.push(client)
  }

  party
}

fn play_loudly(edit party: [Client]) {
  party[0].socket.add("start\n")
  tasks.each(edit party, (_, client) => {
    _ = client.next_line("night ")
    client.socket.add("shout {"a ".repeat(252)}zz\n".repeat(night_seconds))
    client.ending = client.next_line("end ")
    _ = client.next_line("replay done")
  })
}

fn play_quietly(edit party: [Client]) {
  last_word = Clock.monotonic() + Duration.from_seconds(night_seconds - 4)
  party[0].socket.add("start\n")
  for second in 0..night_seconds {
    if Clock.monotonic() > last_word { break }
    party[0].socket.add("say {second}\n")
    if not party[1].next_line("hear ").ends_with(" here {second}") { panic("speech was lost") }
    _ = party[0].next_line("said ")
    _ = tasks.sleep(1s)
  }

  if party[1].next_line("end ") != "end dawn" { panic("the quiet house's night was cut short") }
}

fn main() {
  program = Env.get("PROGRAM") else panic("PROGRAM isn't set")
  port = settings.port("PORT") else panic("PORT isn't set")
  io.save("small.plan", three_rooms)

  options = ["--listen", "127.0.0.1:{port}", "--plan", "small.plan", "--night", "{night_seconds}s"]
  :started(server) = exec.start(exec.any_program(program, options), exec.Start {
    output: :pipe,
    error: :inherit,
    settings: [exec.EnvVar { name: "STET_MEMORY", value: "64M" }],
  }) else panic("the relay didn't start")

  if Exec.stream(server, :output)?.next() is none { panic("the relay didn't start") }

  var parties = List<List<Client>>()
  parties.push(join_party(port, "quiet", 2))
  for house in 0..loud_houses { parties.push(join_party(port, "h{house}", 8)) }
  if parties.sum(party => party.size) < promised_players { panic("too few players were let in") }

  parties.retain(party => party.size >= 2)
  tasks.each(edit parties, (at, party) => {
    if at == 0 { play_quietly(edit party) } else { play_loudly(edit party) }
  })

  endings = Set.of(parties[1..].flat_map(party => party.map(client => client.ending)))
  if endings.keys().sorted() != ["end dawn", "end replay_full"] {
    panic("some loud nights should end early and the rest at dawn, but they got {endings.keys()}")
  }

  if exec.stop(server, :term, 10s) is not :exited(0) { panic("the relay didn't stop cleanly") }
}
