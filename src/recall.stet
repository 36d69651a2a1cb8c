// What each player can recall of the voices that they've heard in this night. It's made from their
// letters alone, so it can't tell a call of the creature's from a friend's speech.
import shared_state { Table, Visitor }
import ./event { Hearing, Letter }
import ./lines
import ./names { Name }
import ./plan { Plan }
import ./protocol

const lines_per_voice = 5

data Pair { listener: Name, voice: Name }

// A `hear` line that a player was sent. Only claims use this.
pub data Heard { listener: Name, plan: Plan, at: Duration, hearing: Hearing }

// It keeps finished lines, oldest first, since those are far smaller than a Hearing's words.
pub type Recollections {
  latest: Table<Pair, List<Text>> = Table(),
  pub readonly bytes: Int = 0,
  pub readonly heard: ProofOnly<List<Heard>> = proof_only([]),  // all that it has been given
}
  claim every pair: Pair {
    are_last_five(@latest.get(pair) else [], lines_of(pair, @heard))
  }

spec fn lines_of(pair: Pair, heard: [Heard]) -> [[u8]] {
  heard
    .filter(one => one.listener == pair.listener and one.hearing.voice == pair.voice)
    .map(one => protocol.recalled(one.plan, one.at, one.hearing))
}

spec fn last_five(all: [[u8]]) -> [[u8]] { all[max(all.size - 5, 0)..] }

spec fn are_last_five(kept: [Text], all: [[u8]]) -> Bool {
  kept.map(line => line.bytes) == last_five(all)
}

// What README.md says a `recall` gets, in a night when all of this has been heard.
pub spec fn reply(listener: Name, voice: Name, heard: [Heard]) -> [u8] {
  last_five(lines_of(Pair { listener, voice }, heard)).flat_map(line => line) + "recall done\n"
}

pub spec fn heard_in(plan: Plan, at: Duration, letters: [Letter]) -> [Heard] {
  letters.flat_map(letter => if letter.notice is :hear(hearing) {
    [Heard { listener: letter.to, plan, at, hearing }]
  } else {
    []
  })
}

pub fn Recollections.new() -> Recollections {
  claim result.heard.is_empty()

  Recollections {}
}

pub fn Recollections.visit_tables(edit self, edit visitor: Visitor) { @latest.visit(edit visitor) }

pub fn Recollections.add(edit self, plan: Plan, at: Duration, letters: [Letter]) {
  claim @heard == old @heard + heard_in(plan, at, letters)

  for done, letter in letters {
    invariant @heard == old @heard + heard_in(plan, at, letters[..done])

    :hear(hearing) = letter.notice else continue
    @heard = proof_only(@heard + [Heard { listener: letter.to, plan, at, hearing }])
    edit kept = @latest.get_or_insert(Pair { listener: letter.to, voice: hearing.voice }, [])
    if kept.size == lines_per_voice { @bytes -= kept.remove(0).size }
    line = lines.of_recalled(plan, at, hearing)
    @bytes += line.size
    kept.push(line)
  }
}

// Returns the whole reply to a `recall`.
pub fn Recollections.recall(self, listener: Name, voice: Name) -> Text {
  claim result == reply(listener, voice, @heard)

  (@latest.get(Pair { listener, voice })?.join("") else "") + "recall done\n"
}
