// On a relay with room to spare, a player who reads 10,000 bytes a second gets all of a 1 MB
// replay. This takes three minutes, so the gate doesn't run it. After `stet build`:
//
//     stet build slow/poor_link.stet --dev -o tmp/poor_link
//     cd tmp && PROGRAM=./main PORT=7000 ./poor_link
import exec
import io
import net
import settings
import tasks

// The players all wake in one room, where everyone hears everyone and nobody is taken.
const three_rooms = "doorway x a b archway\ndoorway y b c archway\n"

// Once the night is over, it pauses after every 1,000 bytes.
fn read_replay(socket: net.Conn, pause: Duration) -> Text {
  var received = List<u8>()
  while not received.ends_with("replay done\n") {
    if Net.read(socket, edit received, 1000) is not :ok(_) { panic("a player was dropped") }
    if received.last_items(1000).contains("replay ") { _ = tasks.sleep(pause) }
  }

  Text(received.utf8_lossy().cut_text("end dawn\n").1 else panic("the night was cut short"))
}

fn main() {
  program = Env.get("PROGRAM") else panic("PROGRAM isn't set")
  port = settings.port("PORT") else panic("PORT isn't set")
  io.save("small.plan", three_rooms)

  options = ["--listen", "127.0.0.1:{port}", "--plan", "small.plan", "--night", "60s"]
  :started(server) = exec.start(exec.any_program(program, options), exec.Start {
    output: :pipe,
    error: :inherit,
    settings: [exec.EnvVar { name: "STET_MEMORY", value: "64M" }],
  }) else panic("the relay didn't start")

  if Exec.stream(server, :output)?.next() is none { panic("the relay didn't start") }

  var party = List<net.Conn>()
  for player in 0..8 {
    party.push(net.connect("127.0.0.1", port))
    party[player].add("join rumah p{player}\n")
    _ = party[player].next()
  }

  party[0].add("start\n")
  for socket in party { socket.add("shout {"a".repeat(500)}\n".repeat(28)) }
  replays = tasks.map_index(8, at => read_replay(party[at], if at == 0 { 100ms } else { 0s }))
  if replays[0].size < 1_000_000 { panic("the replay is too small for this test") }
  if replays[0] != replays[1] { panic("the poor link got a different replay") }
  if exec.stop(server, :term, 10s) is not :exited(0) { panic("the relay didn't stop cleanly") }
}
