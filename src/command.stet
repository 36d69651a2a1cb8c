// The lines that a client sends.
import unicode
import ./names { Name }
import ./night { Action }
import ./refusal { Refusal }
import ./sound { Volume }

pub const max_line_size = 512

pub type Command = join(house: Name, player: Name) | map | quit | play(Play)

// The commands that go to the player's house.
pub type Play = start | look | recall(voice: Name) | act(Action)

pub fn parse(line: [u8]) -> Command fails Refusal {
  // A line's size is judged as it's read.
  claim never fails :line_too_long

  text = line.utf8() else fail Refusal.bad_command
  fields = unicode.words(text)
  match fields {
    ["join", house, player] => :join(parse_name(house), parse_name(player))
    ["map"] => :map
    ["quit"] => :quit
    ["start"] => :play(:start)
    ["look"] => :play(:look)
    ["recall", voice] => :play(:recall(parse_name(voice)))
    ["go", doorway] => :play(:act(:go(parse_name(doorway))))
    ["open", doorway] => :play(:act(:open(parse_name(doorway))))
    ["close", doorway] => :play(:act(:close(parse_name(doorway))))
    ["chant", ..] => :play(:act(:chant(parse_words(fields[1..]))))
    [verb, ..] if Volume.from_name(verb) is some(volume) => {
      :play(:act(:speak(volume, parse_words(fields[1..]))))
    }
    else => fail Refusal.bad_command
  }
}

// Whether a player could say all these words at this volume, in one line.
pub fn fits_in_a_line(volume: Volume, words: [Text]) -> Bool {
  volume.name.size + words.sum(word => 1 + word.size) <= max_line_size
}

// Other players' screens show these, so they mustn't be able to move a cursor or begin a new line.
fn parse_words(words: [Str]) -> List<Text> fails Refusal {
  if words.is_empty() or words.any(word => word.chars.any(c => c.is_unsafe_to_print())) {
    fail Refusal.bad_words
  }

  words.map(word => Text(word))
}

fn parse_name(word: Str) -> Name fails Refusal { Name.of(word) else fail Refusal.bad_name }

expect parse("join rumah ayu") == :join("rumah", "ayu")
expect parse(" close  teak-door ") == :play(:act(:close("teak-door")))
expect parse("join rumah Ayu") fails :bad_name
expect parse(each("", "join rumah", "quit now", "dance")) fails :bad_command
expect parse("shout di\u{a0}mana\r kafé?") == :play(:act(:speak(:shout, ["di", "mana", "kafé?"])))
expect parse(each("say", "say \u{1b}[2J", "whisper a\u{202e}b")) fails :bad_words
expect parse("chant API batu") == :play(:act(:chant(["API", "batu"])))
expect parse(each("chant", "chant \u{1b}[2J")) fails :bad_words
expect parse(concat(["say ", [u8(0xff)]])) fails :bad_command

test "nobody can put a line of their own in another player's night or replay" {
  line_break = each("\n", "\r", "\u{b}", "\u{c}", "\u{1c}", "\u{85}", "\u{2028}", "\u{2029}")
  command = parse("say a{line_break}replay 1.0 faked budi") catch :bad_words { return }
  expect command == :play(:act(:speak(:say, ["a", "replay", "1.0", "faked", "budi"])))
}
