// Runs the built relay with the most to recall: a full house with the longest names, in which
// everyone shouts the longest line six times, and then recalls everyone else.
import ./support/client { Client, join_party, longest_names }
import ./support/relay { Setup, three_rooms, with_relay }

const players = 8
const shouts = 6

// With its command, this is a line of 512 bytes.
fn words(shout: Int) -> Text { "{"a ".repeat(252)}z{shout}" }

// Each player's last shout arrives once, as `said` or as `hear`.
fn hear_everyone_out(edit client: Client) {
  for _ in 0..players {
    while not client.next_line().ends_with(words(shouts - 1)) {}
  }
}

fn check_recall(edit client: Client, voice: Str) {
  client.send("recall {voice}\n")

  // The creature follows the shouts, and may come or go at any time.
  lines =
    client.read_until("recall done").filter(line => line is not "creature here" | "creature gone")
  if lines.size != 6 { panic("a recall has {lines.size} lines") }
  for at in 0..5 {
    if not lines[at].ends_with(" {voice} here {words(shouts - 5 + at)}") { panic("{lines[at]}") }
  }
}

fn main() {
  with_relay(Setup { plan: three_rooms }, port => {
    names = longest_names(players)
    var party = join_party(port, "rumah", names)
    party[0].send("start\n")
    for edit client in party {
      _ = client.read_until("room ")
      for shout in 0..shouts { client.send("shout {words(shout)}\n") }
    }

    for edit client in party {
      hear_everyone_out(edit client)
      for voice in names {
        if voice != client.name { check_recall(edit client, voice) }
      }
    }
  })
}
