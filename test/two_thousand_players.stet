// Runs the built relay at its largest: every house full, every player shouting the longest line,
// and a replay for all of them at dawn.
import net
import tasks
import ./support/client { Client, Refused, join, join_party, most_words }
import ./support/relay { Setup, three_rooms, with_relay }

const houses = 250
const players = 8

fn play_night(edit party: [Client]) {
  party[0].send("start\n")
  for edit client in party {
    _ = client.read_until("room ")
    client.send("shout {most_words}\n")
  }

  for edit client in party {
    lines = client.read_until("replay done")
    heard = lines.count(line => line.starts_with("hear ") and line.ends_with(most_words))
    if heard != players - 1 { panic("a player heard {heard} shouts") }
    if lines.count(line => line.contains(" spoke ")) != players {
      panic("a replay is missing a shout")
    }
  }
}

fn check_no_more_houses_open(port: net.Port) {
  _ = join(port, "one-more", "ayu") catch Refused { code: "server_full" } { return }
  panic("the relay opened too many houses")
}

fn main() {
  // Dawn comes before the creature's first turn.
  with_relay(Setup { plan: three_rooms, night: 4s }, port => {
    names = List.filled_by(players, i => "p{i}")
    var parties = List<List<Client>>()
    for house in 0..houses { parties.push(join_party(port, "h{house}", names)) }
    check_no_more_houses_open(port)

    // Few start at once, so that even a slow machine relays every shout before dawn.
    tasks.each(edit parties, max_tasks: 50, (_, party) => play_night(edit party))
  })
}
