// The names of houses, players, rooms and doorways.

// A name has no spaces or capitals, so it's one field of a line and has one spelling.
pub type Name = Text where is_name(it)

pub fn is_name(text: Str) -> Bool {
  1 <= text.size <= 32 and text.bytes.all(byte => byte is 'a'..='z' | '0'..='9' | '-')
}

expect is_name("kamar-2") and is_name("a".repeat(32))
expect not is_name(each("", "Ayu", "a b", "a\n", "é", "a".repeat(33)))
