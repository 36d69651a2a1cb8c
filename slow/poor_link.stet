// On a relay with room to spare, a player who reads 10,000 bytes a second gets all of a 1 MB
// replay. This takes three minutes, so the gate doesn't run it. After `stet build`:
//
//     stet build slow/poor_link.stet --dev -o tmp/poor_link
//     cd tmp && PROGRAM=./main PORT=7000 ./poor_link
import net
import tasks
import /test/support/client { join_party }
import /test/support/relay { Setup, three_rooms, with_relay }

// A Client reads as fast as it can, so this reads its socket instead. Once the night is over, it
// pauses after every 1,000 bytes.
fn read_replay(socket: net.Conn, pause: Duration) -> Text {
  var received = List<u8>()
  while not received.ends_with("replay done\n") {
    if Net.read(socket, edit received, 1000) is not :ok(_) { panic("a player was dropped") }
    if received.last_items(1000).contains("replay ") { _ = tasks.sleep(pause) }
  }

  Text(received.utf8_lossy().cut_text("end dawn\n").1 else panic("the night was cut short"))
}

fn main() {
  with_relay(Setup { plan: three_rooms, night: 60s, memory: "64M" }, port => {
    party = join_party(port, "rumah", List.filled_by(8, i => "p{i}"))
    party[0].send("start\n")
    for client in party { client.send("shout {"a".repeat(500)}\n".repeat(28)) }
    replays =
      tasks.map_index(8, at => read_replay(party[at].socket, if at == 0 { 100ms } else { 0s }))
    if replays[0].size < 1_000_000 { panic("the replay is too small for this test") }
    if replays[0] != replays[1] { panic("the poor link got a different replay") }
  })
}
