// The lines that a client sends.
import ./names { Name }
import ./refusal { Refusal }

pub type Command = join(house: Name, player: Name) | map | quit

pub fn parse(line: [u8]) -> Command fails Refusal {
  text = line.utf8() else fail Refusal.bad_command
  match text.words().list() {
    ["join", house, player] => :join(parse_name(house), parse_name(player))
    ["map"] => :map
    ["quit"] => :quit
    else => fail Refusal.bad_command
  }
}

fn parse_name(word: Str) -> Name fails Refusal { Name.of(word) else fail Refusal.bad_name }

expect parse("join rumah ayu") == :join("rumah", "ayu")
expect parse("join rumah Ayu") fails :bad_name
expect parse(each("", "join rumah", "quit now", "dance")) fails :bad_command
