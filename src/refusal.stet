// Why a line was refused. A refused command changes nothing.

pub table Refusal | reason: Str {
  bad_command     | "that isn't a command"
  bad_name        | "a name is 1 to 32 lower-case letters, digits or hyphens"
  bad_words       | "say at least one word, with no control characters"
  line_too_long   | "that line is too long"
  not_joined      | "begin with: join HOUSE NAME"
  already_joined  | "you're already in a house"
  name_taken      | "someone in that house has that name"
  house_full      | "that house has no room for another player"
  night_under_way | "wait until this night is over"
  too_few_players | "a night needs at least two players"
  no_night        | "the night hasn't begun, so send: start"
  taken           | "the creature has you, so wait for the replay"
  no_such_doorway | "this room has no doorway of that name"
  no_door         | "that's an archway, with no door"
  door_open       | "that door is open"
  door_closed     | "that door is closed"
  not_at_lamp     | "a charm has to be chanted at the lamp"
  no_seals        | "the lamp has no seals left"
  server_full     | "the relay is full, so try again later"
  too_far_behind  | "you aren't reading what you're sent"
  idle            | "nobody has played in this house for 15 minutes"
  shutting_down   | "the relay is shutting down"
}

pub fn Refusal.line(self) -> Text { "error {@name} {@reason}\n" }
