// The lines that a client sends.
import ./names { Name }
import ./night { Action }
import ./refusal { Refusal }

pub type Command = join(house: Name, player: Name) | map | quit | play(Play)

// The commands that go to the player's house.
pub type Play = start | look | act(Action)

pub fn parse(line: [u8]) -> Command fails Refusal {
  text = line.utf8() else fail Refusal.bad_command
  match text.words().list() {
    ["join", house, player] => :join(parse_name(house), parse_name(player))
    ["map"] => :map
    ["quit"] => :quit
    ["start"] => :play(:start)
    ["look"] => :play(:look)
    ["go", doorway] => :play(:act(:go(parse_name(doorway))))
    ["open", doorway] => :play(:act(:open(parse_name(doorway))))
    ["close", doorway] => :play(:act(:close(parse_name(doorway))))
    else => fail Refusal.bad_command
  }
}

fn parse_name(word: Str) -> Name fails Refusal { Name.of(word) else fail Refusal.bad_name }

expect parse("join rumah ayu") == :join("rumah", "ayu")
expect parse(" close  teak-door ") == :play(:act(:close("teak-door")))
expect parse("join rumah Ayu") fails :bad_name
expect parse(each("", "join rumah", "quit now", "dance")) fails :bad_command
