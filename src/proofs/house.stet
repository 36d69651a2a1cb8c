// What it means for a house to pass on a night's events rightly.
part of house

spec fn has_distinct_names(members: [Member]) -> Bool {
  every j, member in members {
    every i in 0..j { members[i].name != member.name }
  }
}

spec fn House.has_member(self, name: Name) -> Bool {
  any member in @members { member.name == name }
}

// It's the same member, and these bytes are all that was added to their outbox.
spec fn Member.gained(self, later: Member, bytes: [u8]) -> Bool {
  later.name == @name and later.outbox.contents() == @outbox.contents() + bytes
}

spec fn all_get(before: [Member], after: [Member], bytes: [u8]) -> Bool {
  after.size == before.size and every at, member in before { member.gained(after[at], bytes) }
}

spec fn only_one_gets(before: [Member], after: [Member], name: Name, bytes: [u8]) -> Bool {
  after.size == before.size and every at, member in before {
    member.gained(after[at], if member.name == name { bytes } else { [] })
  }
}

spec fn each_gets(before: [Member], after: [Member], plan: Plan, entries: [Entry]) -> Bool {
  after.size == before.size
    and every at, member in before { member.gained(after[at], told(member.name, plan, entries)) }
}

// The lines of this player's own letters, in order.
spec fn told(name: Name, plan: Plan, entries: [Entry]) -> [u8] {
  entries.flat_map(entry => addressed_to(name, plan, entry.letters))
}

spec fn addressed_to(name: Name, plan: Plan, letters: [Letter]) -> [u8] {
  letters.flat_map(letter => if letter.to == name {
    protocol.notice(plan, letter.notice)
  } else {
    []
  })
}

spec fn passages(plan: Plan, entries: [Entry]) -> [u8] {
  entries.flat_map(entry => protocol.passage(plan, entry))
}

spec fn voices(plan: Plan, entries: [Entry]) -> [recall.Heard] {
  entries.flat_map(entry => recall.heard_in(plan, entry.at, entry.letters))
}

spec fn party(members: [Member]) -> [u8] {
  "party {members.map(member => member.name).join(" ")}\n".bytes
}

spec fn farewell(ending: Ending, story: [u8]) -> [u8] {
  protocol.ending(ending) + story + "replay done\n"
}

// Each of these members has now been given the news, and their own letters of the night's latest
// events, and all those events are in the replay. They got the replay if the night is over.
// Otherwise they got nothing more, and just the voices in those letters are new to recall.
spec fn House.has_relayed(
  self,
  before: House,
  members: [Member],
  news: [u8],
  night: Night,
) -> Bool {
  whole = before.replay.story() + passages(night.plan, night.entries)
  ending = night.ending()
    else if whole.size >= replay.max_bytes { some(Ending.replay_full) } else { none }
  last = if ending is some(how) { farewell(how, whole) } else { [] }
  @members.size == members.size
    and every at, member in members {
      member.gained(@members[at], news + told(member.name, night.plan, night.entries) + last)
    }
    and match @round {
      none => ending is not none
      some(round) => ending is none
        and @replay.story() == whole
        and @recollections.heard == before.recollections.heard + voices(night.plan, night.entries)
        and identical(round.night, night.without_entries())
    }
}

// A new night for just its members has been relayed, with a replay that starts empty.
spec fn House.has_started(self, before: House, settings: Settings) -> Bool {
  news = "night {settings.night_length.seconds()}\n".bytes
  before.replay.story().is_empty() and any seed: Int {
    new_night(before.members, settings, seed) is some(night)
      and @has_relayed(before, before.members, news, night)
  }
}

// These are the night's own rules, played on a copy, since a claim can't make a call that edits.
fn new_night(members: [Member], settings: Settings, seed: Int) -> Night? {
  names = members.map(member => member.name)
  Night(settings.plan, names, settings.night_length, settings.seals, seed)
}

fn after_acting(round: Round, name: Name, action: Action, now: MonotonicTime) -> Night? {
  var night = copy round.night
  night.act(name, action, now - round.began) catch _ { return none }
  night
}

fn refusal_of_look(round: Round?, name: Name) -> Refusal? {
  running = round else return :no_night
  _ = running.night.look(name) catch refusal { return refusal }
  none
}

fn after_waiting(round: Round, now: MonotonicTime) -> Night {
  var night = copy round.night
  night.advance(now - round.began)
  night
}

fn after_leaving(round: Round, name: Name, now: MonotonicTime) -> Night {
  var night = copy round.night
  night.leave(name, now - round.began)
  night
}
