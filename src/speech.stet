// What's said, and which of its words survive as the sound weakens.
import random { Rng }
import ./protocol
import ./sound { Volume }

// A sound that's at least this strong loses no words.
const clear_strength = 10

// A word is heard wherever the sound has at least the strength that it needs.
pub data Word { text: Text, needs: Int }

// The needs are drawn once, for all listeners. So a weaker sound only ever drops more of the same
// words, and two listeners can't piece together more than the nearer one heard.
pub type Speech { pub readonly volume: Volume, pub readonly words: List<Word> }

// The needs are spread evenly and then shuffled, so that half the strength keeps half the words.
// None is over the volume's loudness, so even a whisper is whole in its own room.
pub fn Speech.new(texts: [Text], volume: Volume, edit rng: Rng) -> Speech {
  claim result.volume == volume and result.words.map(word => word.text) == texts

  // Nothing is lost in the speaker's own room, and nothing is heard without a sound to carry it.
  claim every word in result.words { 1 <= word.needs <= volume.loudness }

  highest = min(volume.loudness, clear_strength)
  offset = rng.below(highest)
  var needs = List.filled_by(texts.size, i => 1 + (i * highest + offset) / texts.size)
  rng.shuffle(edit needs)
  Speech {
    volume,
    words: List.filled_by(texts.size, i => Word { text: texts[i], needs: needs[i] }),
  }
}

// Returns each word in order, with none in place of those that are lost.
pub fn Speech.muffled(self, strength: Int) -> List<Text?> {
  @words.map(word => if word.needs <= strength { some(word.text) } else { none })
}

pub fn Speech.text(self) -> Text { @words.map(word => word.text).join(" ") }

// A run of lost words is one gap, so a listener can't count them.
pub fn with_gaps(words: [Text?]) -> Text {
  claim result == protocol.gapped(words)

  var text = ""
  for at, word in words {
    if word is none and at > 0 and words[at - 1] is none { continue }
    if at > 0 { text.add(" ") }
    text.add(word else "...")
  }

  text
}
