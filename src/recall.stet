// What each player can recall of the voices that they've heard in this night. It's made from their
// letters alone, so it can't tell a call of the creature's from a friend's speech.
import shared_state { Table, Visitor }
import ./event { Letter }
import ./lines
import ./names { Name }
import ./plan { Plan }

const lines_per_voice = 5

data Pair { listener: Name, voice: Name }

// It keeps finished lines, oldest first, since those are far smaller than a Hearing's words.
pub type Recollections { latest: Table<Pair, List<Text>> = Table() }

pub fn Recollections.new() -> Recollections { Recollections {} }

pub fn Recollections.visit_tables(edit self, edit visitor: Visitor) { @latest.visit(edit visitor) }

pub fn Recollections.add(edit self, plan: Plan, at: Duration, letters: [Letter]) {
  for letter in letters {
    :hear(hearing) = letter.notice else continue
    edit kept = @latest.get_or_insert(Pair { listener: letter.to, voice: hearing.voice }, [])
    if kept.size == lines_per_voice { _ = kept.remove(0) }
    kept.push(lines.of_recalled(plan, at, hearing))
  }
}

// Returns the whole reply to a `recall`.
pub fn Recollections.recall(self, listener: Name, voice: Name) -> Text {
  (@latest.get(Pair { listener, voice })?.join("") else "") + "recall done\n"
}

pub fn Recollections.clear(edit self) { @latest.retain((_, _) => false) }
