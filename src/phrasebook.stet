// The phrases that the creature has stolen and not yet used.
import ./event { Hearing }
import ./names { Name }
import ./plan { RoomId }

const max_phrases = 16

// The words that survived of one utterance. The gaps are closed up, because a voice that's near
// and still full of gaps would give the creature away.
pub data Phrase { voice: Name, words: List<Text>, spoken_in: RoomId, stolen_at: Duration }

pub type Phrasebook {
  // These are Frozen, or each change to the house would need room for a copy of all their words.
  pub readonly phrases: List<Frozen<Phrase>> = [],
  pub readonly overheard: ProofOnly<List<Hearing>> = proof_only([]),  // all that it has ever heard
}
  claim every phrase in @phrases { was_overheard(@overheard, phrase.voice, phrase.words) }

// These are exactly the words that got through of something that it heard in this voice.
pub spec fn was_overheard(overheard: [Hearing], voice: Name, words: [Text]) -> Bool {
  any hearing in overheard {
    hearing.voice == voice and hearing.words.filter_map(word => word) == words
  }
}

pub fn Phrasebook.new() -> Phrasebook { Phrasebook {} }

// The memory that its phrases take, going by 40 bytes to keep each word apart, and a line of text.
pub fn Phrasebook.held_bytes(self) -> Int { @phrases.sum(phrase => 40 * phrase.words.size + 512) }

// Returns the words that it kept. If it's full, it forgets the oldest phrase.
pub fn Phrasebook.steal(
  edit self,
  hearing: Hearing,
  spoken_in: RoomId,
  now: Duration,
) -> List<Text> {
  claim @overheard == old @overheard + [hearing]

  @overheard = proof_only(@overheard + [hearing])
  words = hearing.words.filter_map(word => word)
  if words.is_empty() { return words }
  if @phrases.size == max_phrases { _ = @phrases.remove(0) }
  @phrases.push(Frozen.of(Phrase { voice: hearing.voice, words, spoken_in, stolen_at: now }))
  words
}

// A phrase is used once, so a party that keeps quiet leaves the creature nothing to say.
pub fn Phrasebook.spend(edit self, at: Size) -> Phrase { @phrases.remove(at).value }

pub fn Phrasebook.forget_voice(edit self, voice: Name) {
  @phrases.retain(phrase => phrase.voice != voice)
}

test "the creature keeps the words that it heard, for the latest phrases only" {
  var phrasebook = Phrasebook()
  expect phrasebook.steal(Hearing { voice: "ayu", via: :here, words: [none] }, 0, 0s).is_empty()
  expect phrasebook.phrases.is_empty()

  for i in 0..20 {
    _ = phrasebook.steal(Hearing { voice: "ayu", via: :here, words: ["di", none, "r{i}"] }, 0, 0s)
  }

  expect phrasebook.phrases.size == 16 and phrasebook.phrases[0].words == ["di", "r4"]
}
