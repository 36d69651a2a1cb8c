// The true story of a night, which nobody is sent until the night is over.
import shared_state { Table, Visitor }
import ./event { Entry, Event, Utterance }
import ./lines
import ./plan { Plan }
import ./protocol

// A night ends once its replay is this large, so that the replay never has to leave anything out.
pub const max_bytes = 4 << 20

// A row takes several times the memory of a step's one line. So entries are joined into pages, and
// a replay takes little more than its size, whatever is in it.
const entries_per_page = 64

const footing = "replay done\n"

pub type Replay {
  // By position, the pages and then each entry that has come since. It can't be a List, since when
  // memory is nearly gone, a night can only be ended by a change that removes a row.
  rows: Table<Size, Text> = Table(),
  count: Size = 0,
  pages: Size = 0,
  pub readonly bytes: Size = 0,
  added: ProofOnly<List<Text>> = proof_only([]),  // the rows, in order
}
  claim @count == @added.size and every at, text in @added { @rows.get(at) == text }
  claim @pages <= @count
  claim @bytes == @added.flat_map(text => text.bytes).size

// All that has been added since it was last finished.
pub spec fn Replay.story(self) -> [u8] { @added.flat_map(text => text.bytes) }

pub fn Replay.new() -> Replay {
  claim result.story().is_empty()

  Replay {}
}

pub fn Replay.visit_tables(edit self, edit visitor: Visitor) { @rows.visit(edit visitor) }

pub fn Replay.is_full(self) -> Bool {
  claim result == (@story().size >= max_bytes)

  @bytes >= max_bytes
}

pub fn Replay.add(edit self, plan: Plan, entry: Entry) {
  claim @story() == (old self).story() + protocol.passage(plan, entry)

  if @count - @pages == entries_per_page {
    var page = ""
    @move_rows(@pages, edit page)
    @push_row(page)
    @pages += 1
  }

  @push_row(entry_lines(plan, entry))
}

// Returns the heading and then the whole replay, and leaves this one empty for the next night.
pub fn Replay.finish(edit self, heading: Str) -> Text {
  claim result == heading.bytes + (old self).story() + "replay done\n"
  claim @story().is_empty()

  @pages = 0
  var text = Text(heading)
  text.reserve(@bytes + footing.size)
  @move_rows(0, edit text)
  text.add(footing)
  text
}

fn Replay.push_row(edit self, take text: Text) {
  text.shrink_to_fit()
  @added = proof_only(@added + [text])
  @bytes += text.size
  @rows.put(@count, text)
  @count += 1
}

// Moves the rows from this one on to the end of the text.
fn Replay.move_rows(edit self, first: Size, edit text: Text) {
  require @pages <= first <= @count
  claim @added == (old @added)[..first]
  claim text == old text.bytes + (old @added)[first..].flat_map(row => row.bytes)

  prove @added == @added[..first] + @added[first..]
  prove @bytes
    == @added[..first].flat_map(row => row.bytes).size
      + @added[first..].flat_map(row => row.bytes).size
  size_before = text.size
  for at in first..@count {
    invariant text == old text.bytes + @added[first..at].flat_map(row => row.bytes)
    invariant every other in 0..@count {
      if not (first <= other < at) { @rows.get(other) == @added[other] }
    }

    text.add(@rows.at(at))
    @rows.remove(at)
  }

  @bytes -= text.size - size_before
  (@count, @added) = (first, proof_only(@added[..first]))
}

// The event, and then what each listener heard of it.
fn entry_lines(plan: Plan, entry: Entry) -> Text {
  claim result == protocol.passage(plan, entry)

  prefix = "replay {lines.of_time(entry.at)}"
  var text = "{prefix} {describe(plan, entry.event)}\n"
  verb = if entry.event is :faked(_) { "fooled" } else { "heard" }
  spec heading = text
  for at, letter in entry.letters {
    invariant text
      == heading.bytes + protocol.listeners(plan, "{prefix} {verb} ".bytes, entry.letters[..at])

    :hear(hearing) = letter.notice else continue
    text.add("{prefix} {verb} {letter.to} {lines.of_hearing(plan, hearing)}\n")
  }

  text
}

fn describe(plan: Plan, event: Event) -> Text {
  claim result == protocol.event(plan, event)

  // Nothing but a call of the creature's is put down to it.
  claim result.starts_with("faked ") == (event is :faked(_))

  match event {
    :lit(room) => "lamp {plan.rooms[room]}"
    :woke(player, room) => "woke {player} {plan.rooms[room]}"
    :moved(player, _, to) => "moved {player} {plan.rooms[to]}"
    :swung(player, doorway, door) => "door {player} {plan.doorways[doorway].name} {door.name}"
    :spoke(utterance) => "spoke {describe_utterance(plan, utterance)}"
    :left(player) => "left {player}"
    :creature_woke(room) | :creature_moved(_, room) => "creature {plan.rooms[room]}"
    :creature_opened(doorway) => "forced {plan.doorways[doorway].name}"
    :stole(voice, words) => "stole {voice} {words.join(" ")}"
    :faked(utterance) => "faked {describe_utterance(plan, utterance)}"
    :taken(player, room) => "taken {player} {plan.rooms[room]}"
    :mirror_hung(room) | :mirror_moved(room) => "mirror {plan.rooms[room]}"
    :charmed(charm) => "charm {charm.reader} {charm.words.join(" ")}"
    :faded(reader) => "faded {reader}"
    :unsealed(chanter, _) => "unsealed {chanter}"
    :miscast(chanter) => "miscast {chanter}"
  }
}

fn describe_utterance(plan: Plan, utterance: Utterance) -> Text {
  Utterance { voice, room, speech } = utterance
  "{voice} {plan.rooms[room]} {speech.volume.name} {speech.text()}"
}
