// What it means for a house to pass on a night's events rightly.
part of house

spec fn has_distinct_names(members: [Member]) -> Bool {
  every j, member in members {
    every i in 0..j { members[i].name != member.name }
  }
}

// It's the same member, and these bytes are all that was added to their outbox.
spec fn Member.gained(self, later: Member, bytes: [u8]) -> Bool {
  later.name == @name and later.outbox.contents() == @outbox.contents() + bytes
}

spec fn all_get(before: [Member], after: [Member], bytes: [u8]) -> Bool {
  after.size == before.size and every at, member in before { member.gained(after[at], bytes) }
}

spec fn each_gets(before: [Member], after: [Member], plan: Plan, entries: [Entry]) -> Bool {
  after.size == before.size
    and every at, member in before { member.gained(after[at], told(member.name, plan, entries)) }
}

// The lines of this player's own letters, in order.
spec fn told(name: Name, plan: Plan, entries: [Entry]) -> [u8] {
  entries.flat_map(entry => addressed_to(name, plan, entry.letters))
}

spec fn addressed_to(name: Name, plan: Plan, letters: [Letter]) -> [u8] {
  letters.flat_map(letter => if letter.to == name {
    protocol.notice(plan, letter.notice)
  } else {
    []
  })
}

spec fn passages(plan: Plan, entries: [Entry]) -> [u8] {
  entries.flat_map(entry => protocol.passage(plan, entry))
}

spec fn farewell(ending: Ending, story: [u8]) -> [u8] {
  protocol.ending(ending) + story + "replay done\n"
}

// The house had these members and this much of a replay. Each member has now been given the news,
// and their own letters of the night's latest events, and all those events are in the replay. They
// got the replay if the night is over, and otherwise nothing more.
spec fn House.has_relayed(self, members: [Member], story: [u8], news: [u8], night: Night) -> Bool {
  whole = story + passages(night.plan, night.entries)
  ending = night.ending()
    else if whole.size >= replay.max_bytes { some(Ending.replay_full) } else { none }
  last = if ending is some(how) { farewell(how, whole) } else { [] }
  @members.size == members.size
    and every at, member in members {
      member.gained(@members[at], news + told(member.name, night.plan, night.entries) + last)
    }
    and match @round {
      none => ending is not none
      some(round) => ending is none
        and @replay.story() == whole
        and identical(round.night, night.without_entries())
    }
}
