// One party of players, the night that they're playing, and what each has yet to be sent.
part proofs/house

import shared_state { Visitor }
import ./command { Play }
import ./event { Ending, Entry, Letter }
import ./lines
import ./mirror { SealCount }
import ./names { Name }
import ./night { Action, Night }
import ./outbox { Outbox }
import ./plan { Plan }
import ./protocol
import ./recall { Recollections }
import ./refusal { Refusal }
import ./replay { Replay }

const min_players = 2
const max_members = 8
const idle_limit = 15m

// What every night is played with. With a seed, each night starts the same way.
pub data Settings { plan: Plan, night_length: Duration, seals: SealCount, seed: Int? }

type Round { night: Night, began: MonotonicTime }

type Member { name: Name, outbox: Outbox = Outbox() }

pub type House {
  members: List<Member> = [],
  round: Round? = none,
  replay: Replay = Replay(),
  recollections: Recollections = Recollections(),
  idle_since: MonotonicTime,             // the later of its last join and its last night's end
  pub readonly is_closed: Bool = false,  // Its members are only waiting for their last lines.
}
  // A name belongs to one member, and so to one connection.
  claim has_distinct_names(@members)

  // No night begins with anything left over in its replay, or to recall.
  claim if @round is none { @replay.story().is_empty() }
  claim if @round is none { @recollections.heard.is_empty() }

pub fn House.new(now: MonotonicTime) -> House { House { idle_since: now } }

pub fn House.visit_tables(edit self, edit visitor: Visitor) {
  @replay.visit_tables(edit visitor)
  @recollections.visit_tables(edit visitor)
}

pub fn House.is_empty(self) -> Bool { @members.is_empty() }

pub fn House.has_night(self) -> Bool { @round is not none }

pub fn House.replay_bytes(self) -> Size { @replay.bytes }

// About how much memory would be freed by ending its night.
pub fn House.night_bytes(self) -> Int {
  round = @round else return 0
  @replay.bytes + @recollections.bytes + round.night.held_bytes()
}

pub fn House.join(edit self, name: Name, now: MonotonicTime) fails Refusal {
  claim @idle_since == if succeeds { now } else { old @idle_since }
  claim succeeds
    == (old @round is none and old @members.size < 8 and not (old self).has_member(name))

  // A newcomer gets nothing that was meant for anyone else, even an earlier player of that name.
  claim if succeeds {
    @round is none
      and all_get(old @members, @members[..old @members.size], party(@members))
      and @members[old @members.size..] is [newcomer]
      and newcomer.name == name
      and newcomer.outbox.contents() == party(@members)
  }

  if @round is not none { fail Refusal.night_under_way }
  if @members.any(member => member.name == name) { fail Refusal.name_taken }
  if @members.size >= max_members { fail Refusal.house_full }
  @members.push(Member { name })
  @idle_since = now
  @announce_party()
}

pub fn House.leave(edit self, name: Name, now: MonotonicTime) {
  spec staying = (old @members).filter(member => member.name != name)
  spec news = if old @is_closed { [] } else { party(staying) }
  claim if old @round is some(was) {
    @has_relayed(old self, staying, news, after_leaving(was, name, now))
  } else {
    @round is none and all_get(staying, @members, news) and @idle_since == old @idle_since
  }

  @members.retain(member => member.name != name)
  if not @is_closed { @announce_party() }
  edit round = @round else return
  round.night.leave(name, now - round.began)
  @deliver(now)
}

pub fn House.play(edit self, name: Name, play: Play, settings: Settings, now: MonotonicTime)
    fails Refusal {
  claim never fails :server_full

  // A refusal sends nobody anything, and leaves nothing to be sent later.
  claim if fails {
    identical(self, House { ..old self, round: @round })
      and @round?.night.entries == (old @round)?.night.entries
  }

  claim if play is :act(action) and old @round is some(was) {
    if after_acting(was, name, action, now) is some(night) {
      succeeds and @has_relayed(old self, old @members, [], night)
    } else {
      fails
    }
  }

  claim if play is :look and succeeds {
    old @round is some(was)
      and was.night.look(name) returns view
      and only_one_gets(old @members, @members, name, protocol.notice(was.night.plan, :view(view)))
      and identical(self, House { ..old self, members: @members })
  }

  // A recall is refused just as a look is. Otherwise it changes nothing but the asker's outbox.
  claim if play is :recall(voice) {
    match refusal_of_look(old @round, name) {
      some(refusal) => fails Refusal(given) and given == refusal
      none => succeeds
        and only_one_gets(
          old @members,
          @members,
          name,
          recall.reply(name, voice, old @recollections.heard),
        )
        and identical(self, House { ..old self, members: @members })
    }
  }

  claim if play is :start {
    succeeds == (old @round is none and old @members.size >= 2)
      and if succeeds { @has_started(old self, settings) }
  } else {
    if old @round is none { fails }
  }

  match play {
    :start => @start(settings, now)
    :look => {
      round = @round else fail Refusal.no_night
      view = lines.of_notice(round.night.plan, :view(round.night.look(name)))
      find_member(edit @members, name).outbox.add(Frozen.of(view))
    }
    :recall(voice) => {
      round = @round else fail Refusal.no_night
      if not round.night.has_player(name) { fail Refusal.taken }
      find_member(edit @members, name).outbox.add(Frozen.of(@recollections.recall(name, voice)))
    }
    :act(action) => {
      edit round = @round else fail Refusal.no_night
      round.night.act(name, action, now - round.began)
      @deliver(now)
    }
  }
}

pub fn House.next_due(self) -> MonotonicTime? {
  round = try @round
  round.began + round.night.next_due()
}

// When it will have been idle for too long.
pub fn House.closing_time(self) -> MonotonicTime? {
  claim result == if @round is none and not @is_closed { some(@idle_since + 15m) } else { none }

  if @has_night() or @is_closed { none } else { @idle_since + idle_limit }
}

pub fn House.close(edit self, reason: Refusal) {
  proved require not @has_night()
  claim @is_closed and all_get(old @members, @members, reason.line().bytes)

  @tell_everyone(reason.line())
  @is_closed = true
}

pub fn House.shut_down(edit self, now: MonotonicTime) {
  // Everyone gets the same replay, of just what had happened, and then the error.
  spec ending = if old @round is none { [] } else { farewell(:shutdown, (old @replay).story()) }
  claim @is_closed and all_get(old @members, @members, ending + Refusal.shutting_down.line())

  @end_night(:shutdown, now)
  @close(:shutting_down)
}

pub fn House.advance(edit self, now: MonotonicTime) {
  claim if old @round is some(was) {
    @has_relayed(old self, old @members, [], after_waiting(was, now))
  } else {
    identical(self, old self)
  }

  edit round = @round else return
  round.night.advance(now - round.began)
  @deliver(now)
}

pub fn House.end_night(edit self, ending: Ending, now: MonotonicTime) {
  claim @round is none
  claim if old @round is none {
    identical(self, old self)
  } else {
    all_get(old @members, @members, farewell(ending, (old @replay).story())) and @idle_since == now
  }

  if @round.take() is none { return }
  @idle_since = now
  @recollections = Recollections()
  @tell_everyone(@replay.finish(lines.of_ending(ending)))
}

pub fn House.has_output(self, name: Name) -> Bool {
  not find_member(@members, name).outbox.parts.is_empty()
}

pub fn House.output_bytes(self, name: Name) -> Size { find_member(@members, name).outbox.bytes }

pub spec fn House.has_outbox(self, name: Name, outbox: Outbox) -> Bool {
  any member in @members { member.name == name and identical(member.outbox, outbox) }
}

pub fn House.take_output(edit self, name: Name) -> Outbox {
  claim identical(self, House { ..old self, members: @members })
  claim (old self).has_member(name) and @members.size == old @members.size
  claim every at, was in old @members {
    if was.name == name {
      identical(result, was.outbox)
        and @members[at].name == name
        and @members[at].outbox.contents().is_empty()
    } else {
      identical(@members[at], was)
    }
  }

  replace(edit find_member(edit @members, name).outbox, Outbox())
}

fn House.start(edit self, settings: Settings, now: MonotonicTime) fails Refusal {
  if @round is not none { fail Refusal.night_under_way }
  if @members.size < min_players { fail Refusal.too_few_players }
  seed = settings.seed else Random.below(Int.max_value())
  names = @members.map(member => member.name)
  night = Night(settings.plan, names, settings.night_length, settings.seals, seed)
  @round = Round { night, began: now }
  @tell_everyone("night {settings.night_length.seconds()}\n")
  @deliver(now)
}

// Sends each player what they were told of the latest events, and ends the night if it's over.
fn House.deliver(edit self, now: MonotonicTime) {
  claim if old @round is some(was) { @has_relayed(old self, old @members, [], was.night) }

  edit round = @round else return
  entries = round.night.take_entries()
  for at, entry in entries {
    invariant @replay.story() == (old @replay).story() + passages(round.night.plan, entries[..at])
    invariant each_gets(old @members, @members, round.night.plan, entries[..at])

    @replay.add(round.night.plan, entry)
    @recollections.add(round.night.plan, entry.at, entry.letters)
    post(edit @members, round.night.plan, entry.letters)
  }

  if round.night.ending() is some(ending) {
    @end_night(ending, now)
  } else if @replay.is_full() {
    @end_night(:replay_full, now)
  }
}

fn post(edit members: List<Member>, plan: Plan, letters: [Letter]) {
  proved require has_distinct_names(members)
  claim members.size == old members.size and every i, was in old members {
    was.gained(members[i], addressed_to(was.name, plan, letters))
  }

  for at, letter in letters {
    invariant members.size == old members.size and every i, was in old members {
      was.gained(members[i], addressed_to(was.name, plan, letters[..at]))
    }

    find_member(edit members, letter.to).outbox.add(Frozen.of(lines.of_notice(plan, letter.notice)))
  }
}

fn find_member(members: [Member], name: Name) -> edit Member {
  members.first_where(member => member.name == name) else panic("a member stays until they leave")
}

fn House.announce_party(edit self) {
  @tell_everyone("party {@members.map(member => member.name).join(" ")}\n")
}

fn House.tell_everyone(edit self, take lines: Text) {
  claim all_get(old @members, @members, lines.bytes)
  claim identical(self, House { ..old self, members: @members })

  part = Frozen.of(lines)
  for edit member in @members { member.outbox.add(part) }
}
