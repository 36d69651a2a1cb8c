// Runs the built relay with little memory, and a player in each loud house who reads a trickle.
// Those players have to be the ones who pay. Everyone else plays each night to its dawn.
import net
import tasks
import ./support/client { Client, Refused, join, join_party, longest_names }
import ./support/relay { Setup, three_rooms, with_relay }

const loud_houses = 20
const nights = 40

// Speech may come after so short a night has ended.
const too_late = ["no_night"]

fn join_if_free(port: net.Port, house: Str, name: Str) -> Client? {
  join(port, house, name) catch Refused { code: "name_taken" } { return none }
}

fn play_night(edit party: [Client], speech: Str) {
  party[0].send("start\n")
  _ = party[0].read_until("night ", too_late)
  for client in party { client.send(speech) }
  for edit client in party {
    night = client.read_until("replay done", too_late)
    if not night.has("end dawn") { panic("a night was cut short") }
  }
}

// The loud players come back for each night, which gives them a fresh burst of lines. So does the
// slow reader, whenever their name is free. Returns how many times they had been closed.
fn play_loudly(port: net.Port, house: Str) -> Int {
  shouts = "shout{" abcdefghi".repeat(50)}\n".repeat(2)
  names = longest_names(8)
  var slow_readers = List<Client>()
  for _ in 0..nights {
    if join_if_free(port, house, names[7]) is some(reader) { slow_readers.push(reader) }
    var party = join_party(port, house, names[..7]), trickle = List<u8>()
    play_night(edit party, shouts)
    _ = Net.read_some(slow_readers[slow_readers.size - 1].socket, edit trickle, 1000)
    for client in party {
      client.send("quit\n")
      while client.socket.next() is not none {}
    }
  }

  slow_readers.size - 1
}

fn play_quietly(port: net.Port) {
  var party = join_party(port, "quiet", longest_names(2))
  for _ in 0..nights { play_night(edit party, "say halo\n") }
}

fn main() {
  with_relay(Setup { plan: three_rooms, night: 1s, memory: "64M" }, port => {
    (_, closed) = tasks.all(
      () => play_quietly(port),
      () => tasks.map_index(loud_houses, house => play_loudly(port, "h{house}")).sum(),
    )

    if closed == 0 { panic("no slow reader was closed") }
  })
}
