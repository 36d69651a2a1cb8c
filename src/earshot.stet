// What's heard of an utterance in each room.
import ./event { Hearing, Utterance }
import ./plan { Plan, RoomId, only_closes_doors }
import ./sound

pub spec fn is_in_earshot(plan: Plan, utterance: Utterance, room: RoomId) -> Bool {
  sound.carries(plan, utterance.room, utterance.speech.volume, room, 1)
}

// The hearing has the right voice and the clearest doorway, and it has a word exactly when some
// path carries that word to the room.
pub spec fn is_true_to(plan: Plan, utterance: Utterance, room: RoomId, hearing: Hearing) -> Bool {
  Utterance { voice, room: origin, speech } = utterance
  hearing.voice == voice
    and is_in_earshot(plan, utterance, room)
    and any strength: Int {
      sound.is_clearest(plan, origin, speech.volume, room, sound.Arrival {
        strength,
        via: hearing.via,
      })
    }
    and hearing.words.size == speech.words.size
    and every at, word in speech.words {
      hearing.words[at]
        == if sound.carries(plan, origin, speech.volume, room, word.needs) {
          some(word.text)
        } else {
          none
        }
    }
}

// Some path carries this word of the utterance to the room.
pub spec fn carries_word(plan: Plan, utterance: Utterance, room: RoomId, text: Text) -> Bool {
  opaque
  is_in_earshot(plan, utterance, room) and any word in utterance.speech.words {
    word.text == text
      and sound.carries(plan, utterance.room, utterance.speech.volume, room, word.needs)
  }
}

// Returns none if the room is out of earshot.
pub fn hear(plan: Plan, utterance: Utterance, room: RoomId) -> Hearing? {
  claim (result is not none) == is_in_earshot(plan, utterance, room)
  claim if result is some(hearing) { is_true_to(plan, utterance, room, hearing) }
  claim every text: Text {
    (result is some(hearing) and hearing.words.has(some(text)))
      == carries_word(plan, utterance, room, text)
  }

  Utterance { voice, room: origin, speech } = utterance
  arrival = try sound.arrival(plan, origin, speech.volume, room)
  prove every word in speech.words {
    sound.carries(plan, origin, speech.volume, room, word.needs) == (word.needs <= arrival.strength)
  } by {
    sound.carries_less(plan, origin, speech.volume, room, arrival.strength, word.needs)
    sound.carries_less(plan, origin, speech.volume, room, word.needs, arrival.strength + 1)
  }

  Hearing { voice, via: arrival.via, words: speech.muffled(arrival.strength) }
}

// Whatever is heard with more doors closed would have been heard without, word for word.
pub proof fn closing_doors_never_helps(
  before: Plan,
  after: Plan,
  utterance: Utterance,
  room: RoomId,
) {
  require only_closes_doors(before, after)
  claim if hear(before, utterance, room) returns heard
      and hear(after, utterance, room) is some(muffled) {
    heard is some(clear)
      and every at, word in muffled.words { word is none or clear.words.get(at) == some(word) }
  }

  Utterance { room: origin, speech, .. } = utterance
  sound.closed_doors_carry_no_more(before, after, origin, speech.volume, room, 1)
  prove every word in speech.words {
    if sound.carries(after, origin, speech.volume, room, word.needs) {
      sound.carries(before, origin, speech.volume, room, word.needs)
    }
  } by {
    sound.closed_doors_carry_no_more(before, after, origin, speech.volume, room, word.needs)
  }
}

pub proof fn carries_no_new_word(
  before: Plan,
  after: Plan,
  utterance: Utterance,
  room: RoomId,
  text: Text,
) {
  require only_closes_doors(before, after)
  claim if carries_word(after, utterance, room, text) {
    carries_word(before, utterance, room, text)
  }

  Utterance { room: origin, speech, .. } = utterance
  prove every word in speech.words {
    if sound.carries(after, origin, speech.volume, room, word.needs) {
      sound.carries(before, origin, speech.volume, room, word.needs)
    }
  } by {
    sound.closed_doors_carry_no_more(before, after, origin, speech.volume, room, word.needs)
  }
}
