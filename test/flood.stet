// Runs the built relay with little memory, while as many houses as it lets in shout as fast as
// they're allowed. Everyone has to get their replay, and a quiet house has to play as usual.
import net
import tasks
import ./support/client { Client, Refused, join, longest_names, most_words }
import ./support/relay { Setup, three_rooms, with_relay }

const loud_houses = 100
const promised_players = 170  // what README.md says will fit in 64 MB
const night_seconds = 35

// A slowed player's last shouts come after their night has ended.
const too_late = ["no_night"]

unique type Player { client: Client, ending: Text = "" }

// Returns those who were let in.
fn join_until_full(port: net.Port, house: Str, size: Size) -> List<Player> {
  var party = List<Player>()
  for name in longest_names(size) {
    client = join(port, house, name) catch Refused { code: "server_full" } { break }
    party.push(Player { client })
  }

  party
}

fn play_loudly(edit party: [Player]) {
  party[0].client.send("start\n")
  tasks.each(edit party, (_, player) => {
    _ = player.client.read_until("night ")
    player.client.send("shout {most_words}\n".repeat(night_seconds))
    night = player.client.read_until("replay done", too_late)
    player.ending = night.first_where(line => line.starts_with("end ")) else panic("no ending")
  })
}

fn play_quietly(edit speaker: Client, edit listener: Client) {
  last_word = Clock.monotonic() + Duration.from_seconds(night_seconds - 4)
  speaker.send("start\n")
  for second in 0..night_seconds {
    if Clock.monotonic() > last_word { break }
    speaker.send("say {second}\n")
    heard = listener.read_until("hear ")
    if not heard.has("hear {speaker.name} here {second}") { panic("speech was lost") }
    _ = speaker.read_until("said ")
    _ = tasks.sleep(1s)
  }

  if not listener.read_until("end ").has("end dawn") {
    panic("the quiet house's night was cut short")
  }
}

fn main() {
  night = Duration.from_seconds(night_seconds)
  with_relay(Setup { plan: three_rooms, night, memory: "64M" }, port => {
    var parties = List<List<Player>>()
    parties.push(join_until_full(port, "quiet", 2))
    for house in 0..loud_houses { parties.push(join_until_full(port, "h{house}", 8)) }
    if parties.sum(party => party.size) < promised_players { panic("too few players were let in") }

    parties.retain(party => party.size >= 2)
    tasks.each(edit parties, (at, party) => {
      if at == 0 {
        play_quietly(edit party[0].client, edit party[1].client)
      } else {
        play_loudly(edit party)
      }
    })

    endings =
      Set.of(parties[1..].flat_map(party => party.map(player => player.ending))).keys().sorted()
    if endings != ["end dawn", "end replay_full"] {
      panic("some loud nights should end early and the rest at dawn, but they got {endings}")
    }
  })
}
