// The lines that a player is sent while the night lasts. They're made from a Notice and the plan's
// names alone, so they can't give away anything that the Notice doesn't hold.
import ./event { Ending, Hearing, Notice, Seals, View }
import ./plan { Plan }
import ./protocol
import ./speech

pub fn of_notice(plan: Plan, notice: Notice) -> Text {
  claim result == protocol.notice(plan, notice)

  match notice {
    :view(view) => of_view(plan, view)
    :came(player, doorway) => "came {player} {plan.doorways[doorway].name}\n"
    :went(player, doorway) => "went {player} {plan.doorways[doorway].name}\n"
    :door(doorway, door) => "door {plan.doorways[doorway].name} {door.name}\n"
    :said(said) => "said {said.volume.name} {said.text()}\n"
    :hear(hearing) => "hear {hearing.voice} {of_hearing(plan, hearing)}\n"
    :creature_came => "creature here\n"
    :creature_went => "creature gone\n"
    :taken => "taken\n"
    :charm(words) => of_charm(words)
    :faded => "faded\n"
    :seal_broke(some(seals)) => of_seals(plan, seals)
    :seal_broke(none) => "seals 0\n"
    :mirror_came => "mirror\n"
    :mirror_went => "mirror gone\n"
    :miscast => "miscast\n"
  }
}

// Where the words came from, and what's left of them.
pub fn of_hearing(plan: Plan, hearing: Hearing) -> Text {
  claim result == protocol.heard(plan, hearing)

  via: Str = match hearing.via {
    :here => "here"
    :through(doorway) => plan.doorways[doorway].name
  }

  "{via} {speech.with_gaps(hearing.words)}"
}

pub fn of_recalled(plan: Plan, at: Duration, hearing: Hearing) -> Text {
  claim result == protocol.recalled(plan, at, hearing)

  // Apart from its time, it tells the listener nothing that their `hear` line didn't.
  claim "hear ".bytes + result.bytes["recall {of_time(at)} ".size..]
    == protocol.notice(plan, :hear(hearing))

  "recall {of_time(at)} {hearing.voice} {of_hearing(plan, hearing)}\n"
}

// The seconds since the night began.
pub fn of_time(at: Duration) -> Text { at.float_seconds().to_fixed(1) }

fn of_view(plan: Plan, view: View) -> Text {
  claim result == protocol.view(plan, view)

  var text = "room {plan.rooms[view.room]}\n"
  spec heading = text
  for at, (doorway, door) in view.doors {
    invariant text == heading.bytes + protocol.ways_out(plan, view.room, view.doors[..at])

    way = plan.doorways[doorway]
    text.add("doorway {way.name} {door.name} {plan.rooms[way.beyond(view.room)]}\n")
  }

  if view.has_lamp { text.add("lamp\n") }
  if view.seals is some(seals) { text.add(of_seals(plan, seals)) }
  if view.has_mirror { text.add("mirror\n") }
  if not view.others.is_empty() { text.add("with {view.others.join(" ")}\n") }
  if view.has_creature { text.add("creature here\n") }
  if view.charm is some(words) { text.add(of_charm(words)) }
  text
}

fn of_seals(plan: Plan, seals: Seals) -> Text { "seals {seals.left} {plan.rooms[seals.mirror]}\n" }

fn of_charm(words: [Text]) -> Text { "charm {words.join(" ")}\n" }

pub fn of_ending(ending: Ending) -> Text {
  claim result == protocol.ending(ending)

  match ending {
    :escaped(players) => "end escaped {players.join(" ")}\n"
    :dawn => "end dawn\n"
    :nobody_left => "end nobody_left\n"
    :replay_full => "end replay_full\n"
    :relay_fault => "end relay_fault\n"
    :shutdown => "end shutdown\n"
  }
}
