// On a full relay in 64 MiB, everyone walks all night, and every house reaches dawn together. All
// of them have to get a proper ending and the whole replay, and a quiet house has to play as usual.
// This takes ten minutes, so the gate doesn't run it. After `stet build`:
//
//     stet build slow/walking.stet --dev -o tmp/walking
//     cd tmp && PROGRAM=./main PORT=7000 ./walking
import net
import tasks
import /test/support/client { Client, join_party }
import /test/support/relay { Setup, three_rooms, with_relay }

const houses = 21
const names: List<Text> = ["ayu", "budi", "citra", "dewi", "eko", "fitri", "gita", "hadi"]

// Returns none if the deadline comes first.
fn line_before(edit client: Client, deadline: MonotonicTime) -> Text? {
  tasks.limit_waits(max(deadline - Clock.monotonic(), 1ms), () => client.next_line()) catch e {
    if e.cause is :timed_out { return none }
    panic("a player was dropped: {e}")
  }
}

// Every 255 ms, it takes the first doorway of its room that isn't closed.
fn walk(edit client: Client) {
  var rooms_seen = List<Text>(), rooms_replayed = List<Text>()
  var way: Text? = none, is_over = false, next_step = Clock.monotonic()
  loop {
    while line_before(edit client, next_step) is some(line) {
      match line.words().list() {
        ["room", room] => {
          rooms_seen.push(Text(room))
          way = none
        }
        ["doorway", name, "open" | "archway", _] if way is none => way = Text(name)
        ["end", "dawn" | "nobody_left" | "replay_full"] => is_over = true
        ["error", "taken" | "no_night", ..] => {}
        ["end" | "error", ..] => panic("a walker got `{line}`")
        ["replay", _, "woke" | "moved", name, room] if name == client.name => {
          rooms_replayed.push(Text(room))
        }
        ["replay", "done"] => {
          if not is_over or rooms_replayed != rooms_seen { panic("a replay is missing steps") }
          return
        }
        else => {}
      }
    }

    if Clock.monotonic() >= next_step {
      next_step += 255ms
      if not is_over and way is some(name) { client.send("go {name}\n") }
    }
  }
}

// Every two seconds until dawn, it speaks.
fn chat(edit client: Client, night: Duration) {
  var next_word = Clock.monotonic() + 1s, unanswered = 0
  dawn = Clock.monotonic() + night
  loop {
    while line_before(edit client, next_word) is some(line) {
      if line == "said say halo" { unanswered -= 1 }
      if line == "end dawn" and unanswered == 0 { return }
      if line.starts_with("end ") or line.starts_with("error ") {
        panic("the quiet house got `{line}`")
      }
    }

    if Clock.monotonic() >= next_word {
      if next_word < dawn {
        client.send("say halo\n")
        unanswered += 1
      }

      next_word += 2s
    }
  }
}

fn listen(edit client: Client) {
  while line_before(edit client, Clock.monotonic() + 1m) != "replay done" {}
}

fn play(port: net.Port, night: Duration, has_quiet_house: Bool) {
  var parties = List<List<Client>>()
  for house in 0..houses { parties.push(join_party(port, "h{house}", names)) }
  if has_quiet_house { parties.push(join_party(port, "quiet", names[..2])) }
  for party in parties { party[0].send("start\n") }
  tasks.each(edit parties, (house, party) => tasks.each(edit party, (at, client) => {
    if house < houses {
      walk(edit client)
    } else if at == 0 {
      chat(edit client, night)
    } else {
      listen(edit client)
    }
  }))
}

fn main() {
  runs: List<(Duration, Text?)> = [(540s, none), (560s, three_rooms), (600s, three_rooms)]
  _ = tasks.map_index(runs.size, at => {
    (night, plan) = runs[at]
    setup = Setup { plan, night, memory: "64M", port_offset: net.Port(at) }

    // On the built-in plan, a quiet house's players would wake apart and be taken.
    with_relay(setup, port => play(port, night, has_quiet_house: plan is not none))
  })
}
