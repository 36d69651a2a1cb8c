// On a full relay in 64 MiB, everyone walks all night, and every house reaches dawn together. All
// of them have to get a proper ending and the whole replay, and a quiet house has to play as usual.
// This takes ten minutes, so the gate doesn't run it. After `stet build`:
//
//     stet build slow/walking.stet --dev -o tmp/walking
//     cd tmp && PROGRAM=./main PORT=7000 ./walking
import exec
import io
import net
import settings
import tasks

const houses = 21
const names: List<Text> = ["ayu", "budi", "citra", "dewi", "eko", "fitri", "gita", "hadi"]
const three_rooms = "doorway x a b archway\ndoorway y b c archway\n"

unique type Client { name: Text, socket: net.Conn, unread: Text = "" }

// Returns the whole lines that arrive next, or no lines if the deadline comes first.
fn Client.read_lines(edit self, deadline: MonotonicTime) -> List<Text> {
  bytes = tasks.limit_waits(max(deadline - Clock.monotonic(), 1ms), () => @socket.next()) catch e {
    if e.cause is :timed_out { return [] }
    panic("a player was dropped: {e}")
  }

  @unread.add((bytes else panic("a player was dropped")).utf8_lossy())
  var lines = @unread.split('\n').map(line => Text(line))
  @unread = lines.pop() else ""
  lines
}

fn join_party(port: net.Port, house: Str, party: [Text]) -> List<Client> {
  var clients = List<Client>()
  for name in party {
    var client = Client { name, socket: net.connect("127.0.0.1", port) }
    client.socket.add("join {house} {name}\n")
    reply = client.read_lines(Clock.monotonic() + 10s).first() else panic("no reply to a join")
    if not reply.starts_with("party ") { panic("{reply}") }
    clients.push(client)
  }

  clients
}

// Every 255 ms, it takes the first doorway of its room that isn't closed.
fn Client.walk(edit self) {
  var rooms_seen = List<Text>(), rooms_replayed = List<Text>()
  var way: Text? = none, is_over = false, next_step = Clock.monotonic()
  loop {
    for line in @read_lines(next_step) {
      match line.words().list() {
        ["room", room] => {
          rooms_seen.push(Text(room))
          way = none
        }
        ["doorway", name, "open" | "archway", _] if way is none => way = Text(name)
        ["end", "dawn" | "nobody_left" | "replay_full"] => is_over = true
        ["error", "taken" | "no_night", ..] => {}
        ["end" | "error", ..] => panic("a walker got `{line}`")
        ["replay", _, "woke" | "moved", name, room] if name == @name => {
          rooms_replayed.push(Text(room))
        }
        ["replay", "done"] => {
          if not is_over or rooms_replayed != rooms_seen { panic("a replay is missing steps") }
          return
        }
        else => {}
      }
    }

    if Clock.monotonic() >= next_step {
      next_step += 255ms
      if not is_over and way is some(name) { @socket.add("go {name}\n") }
    }
  }
}

// Every two seconds until dawn, it speaks.
fn Client.chat(edit self, night: Duration) {
  var next_word = Clock.monotonic() + 1s, unanswered = 0
  dawn = Clock.monotonic() + night
  loop {
    for line in @read_lines(next_word) {
      if line == "said say halo" { unanswered -= 1 }
      if line == "end dawn" and unanswered == 0 { return }
      if line.starts_with("end ") or line.starts_with("error ") {
        panic("the quiet house got `{line}`")
      }
    }

    if Clock.monotonic() >= next_word {
      if next_word < dawn {
        @socket.add("say halo\n")
        unanswered += 1
      }

      next_word += 2s
    }
  }
}

fn play(port: net.Port, night: Duration, is_small: Bool) {
  program = Env.get("PROGRAM") else panic("PROGRAM isn't set")
  var options = ["--listen", "127.0.0.1:{port}", "--night", "{night.seconds()}s"].map(o => Text(o))
  if is_small { options += ["--plan", "small.plan"] }
  :started(server) = exec.start(exec.any_program(program, options), exec.Start {
    output: :pipe,
    error: :inherit,
    settings: [exec.EnvVar { name: "STET_MEMORY", value: "64M" }],
  }) else panic("the relay didn't start")

  if Exec.stream(server, :output)?.next() is none { panic("the relay didn't start") }

  var parties = List<List<Client>>()
  for house in 0..houses { parties.push(join_party(port, "h{house}", names)) }

  // On the small plan, its two players wake in one room, where nobody is taken.
  if is_small { parties.push(join_party(port, "quiet", names[..2])) }
  for party in parties { party[0].socket.add("start\n") }
  tasks.each(edit parties, (house, party) => tasks.each(edit party, (at, client) => {
    if house < houses {
      client.walk()
    } else if at == 0 {
      client.chat(night)
    } else {
      client.listen()
    }
  }))

  if exec.stop(server, :term, 10s) is not :exited(0) { panic("the relay didn't stop cleanly") }
}

fn Client.listen(edit self) {
  while not @read_lines(Clock.monotonic() + 1m).has("replay done") {}
}

fn main() {
  port = settings.port("PORT") else panic("PORT isn't set")
  io.save("small.plan", three_rooms)
  runs = [(540s, false), (560s, true), (600s, true)]
  _ = tasks.map_index(runs.size, at => play(port + net.Port(at), runs[at].0, is_small: runs[at].1))
}
