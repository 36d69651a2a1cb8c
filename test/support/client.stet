// A player's connection to the built relay. It panics if the relay drops it.
import net

pub unique type Client {
  pub readonly name: Text,
  pub readonly socket: net.Conn,
  lines: Deque<Text> = Deque(),  // those that have arrived, and haven't been returned
  partial_line: Text = "",
}

// A join got an error with this code.
pub data Refused { code: Text }

// With `shout`, these make a line of 512 bytes that has the most words.
pub const most_words = "a ".repeat(252) + "zz"

pub fn longest_names(count: Size) -> List<Text> {
  List.filled_by(count, i => "{"p".repeat(31)}{i}")
}

pub fn join(port: net.Port, house: Str, name: Str) -> Client {
  var client = Client { name, socket: net.connect("127.0.0.1", port) }
  client.send("join {house} {name}\n")
  reply = client.next_line()
  if error_code(reply) is some(code) { fail Refused { code } }
  if not reply.starts_with("party ") { panic("{name} got `{reply}` on joining") }
  client
}

pub fn join_party(port: net.Port, house: Str, names: [Text]) -> List<Client> {
  names.map(name => join(port, house, name))
}

pub fn Client.send(self, text: Str) { @socket.add(text) }

// Waits for the next line, and returns it without its line break.
pub fn Client.next_line(edit self) -> Text {
  loop {
    if @lines.pop_front() is some(line) { return line }
    @partial_line.add((@socket.next() else panic("{@name} was dropped")).utf8_lossy())
    for line in @partial_line.split('\n') { @lines.push_back(line) }
    @partial_line = @lines.pop_back() else panic("a split has a last part")
  }
}

// Returns the lines up to and including the next one that begins this way. It panics at any error
// whose code isn't allowed.
pub fn Client.read_until(edit self, start: Str, allowed_errors: [Str] = []) -> List<Text> {
  var lines = List<Text>()
  loop {
    line = @next_line()
    if error_code(line) is some(code) and not allowed_errors.has(code) {
      panic("{@name} got `{line}`")
    }

    is_last = line.starts_with(start)
    lines.push(line)
    if is_last { return lines }
  }
}

fn error_code(line: Str) -> Str? { (try line.strip_prefix("error ")).cut(' ').0 }
