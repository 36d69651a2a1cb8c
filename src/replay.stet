// The true story of a night, which nobody is sent until the night is over.
import shared_state { Queue, Visitor }
import ./event { Entry, Event, Utterance }
import ./lines
import ./plan { Plan }

// A night ends once its replay is this large, so that the replay never has to leave anything out.
const max_bytes = 4 << 20

pub type Replay { entries: Queue<Text> = Queue(), bytes: Size = 0 }

pub fn Replay.new() -> Replay { Replay {} }

pub fn Replay.visit_tables(edit self, edit visitor: Visitor) { @entries.visit(edit visitor) }

pub fn Replay.is_full(self) -> Bool { @bytes >= max_bytes }

pub fn Replay.add(edit self, plan: Plan, entry: Entry) {
  text = entry_lines(plan, entry)
  @bytes += text.size
  @entries.push_back(text)
}

// Returns the whole replay, and leaves this one empty for the next night.
pub fn Replay.finish(edit self) -> Text {
  var text = ""
  while @entries.pop_front() is some(entry) { text.add(entry) }
  @bytes = 0
  text + "replay done\n"
}

// The event, and then what each listener heard of it.
fn entry_lines(plan: Plan, entry: Entry) -> Text {
  prefix = "replay {entry.at.float_seconds().to_fixed(1)}"
  var text = "{prefix} {describe(plan, entry.event)}\n"
  verb = if entry.event is :faked(_) { "fooled" } else { "heard" }
  for letter in entry.letters {
    :hear(hearing) = letter.notice else continue
    text.add("{prefix} {verb} {letter.to} {lines.of_hearing(plan, hearing)}\n")
  }

  text
}

fn describe(plan: Plan, event: Event) -> Text {
  match event {
    :lit(room) => "lamp {plan.rooms[room]}"
    :woke(player, room) => "woke {player} {plan.rooms[room]}"
    :moved(player, _, to) => "moved {player} {plan.rooms[to]}"
    :swung(player, doorway, door) => "door {player} {plan.doorways[doorway].name} {door.name}"
    :spoke(utterance) => "spoke {describe_utterance(plan, utterance)}"
    :left(player) => "left {player}"
    :creature_woke(room) | :creature_moved(_, room) => "creature {plan.rooms[room]}"
    :creature_opened(doorway) => "forced {plan.doorways[doorway].name}"
    :stole(voice, words) => "stole {voice} {words.join(" ")}"
    :faked(utterance) => "faked {describe_utterance(plan, utterance)}"
    :taken(player, room) => "taken {player} {plan.rooms[room]}"
  }
}

fn describe_utterance(plan: Plan, utterance: Utterance) -> Text {
  Utterance { voice, room, speech } = utterance
  "{voice} {plan.rooms[room]} {speech.volume.name} {speech.text()}"
}
