// Why closing a door can't bring anyone a new word of the creature's: it makes the same call or
// none, and that call carries no further.
part of night

// Plays any turn of the creature's twice, the second time with one more door closed. Every word
// that a player gets the second time, they got the first time too.
pub fn closing_a_door_never_helps_a_call(
  night: Night,
  doorway: DoorwayId,
  now: Duration,
) -> ProofOnly<Bool> {
  require night.entries.is_empty()
  require night.plan.doorways.get(doorway)?.door == Door.open
  claim result

  var open = copy night, shut = copy night
  shut.plan.swing(doorway, is_closed: true)
  proof shut_turn_brings_no_more(Night { ..night, now }, Night { ..shut, now }, doorway)
  open.advance(now)
  shut.advance(now)
  proof_only(has_no_new_word(open.entries, shut.entries))
}

spec fn has_no_new_word(before: [Entry], after: [Entry]) -> Bool {
  every name: Name, word: Text {
    if gets_word(after, name, word) { gets_word(before, name, word) }
  }
}

spec fn gets_word(entries: [Entry], name: Name, word: Text) -> Bool {
  any entry in entries {
    any letter in entry.letters {
      letter.to == name and letter.notice is :hear(hearing) and hearing.words.has(some(word))
    }
  }
}

// The creature's next turn brings this word to this player.
spec fn Night.turn_brings(self, name: Name, word: Text) -> Bool {
  not @creature.is_waiting(@now)
    and @choose_lure() is some(chosen)
    and @brings(@fake_of(chosen), name, word)
}

spec fn Night.brings(self, fake: Utterance, name: Name, word: Text) -> Bool {
  any player in @players {
    player.name == name
      and not @is_in(fake.voice, player.room)
      and earshot.carries_word(@plan, fake, player.room, word)
  }
}

// What `call` would say, since a claim can't make a call that edits the night.
fn Night.fake_of(self, chosen: Lure) -> Utterance {
  var rng = copy @rng
  phrase = @phrasebook.phrases[chosen.phrase]
  speech = Speech(phrase.words, chosen.volume, edit rng)
  Utterance { voice: phrase.voice, room: @creature.room, speech }
}

proof fn shut_turn_brings_no_more(open: Night, shut: Night, doorway: DoorwayId) {
  require plan.closes_door(open.plan, shut.plan, doorway)
  require identical(shut, Night { ..open, plan: shut.plan })
  claim if open.choose_lure() returns _ {
    every name: Name, word: Text {
      if shut.turn_brings(name, word) { open.turn_brings(name, word) }
    }
  }

  (room, phrases, targets) = (open.creature.room, open.phrasebook.phrases, open.targets())
  lure.closing_a_door_changes_no_call(
    open.plan, shut.plan, doorway, room, phrases, targets, open.now,
  )
  if open.choose_lure() returns _ and shut.choose_lure() is some(chosen) {
    fake = open.fake_of(chosen)
    prove every word: Text {
      every player in open.players {
        if earshot.carries_word(shut.plan, fake, player.room, word) {
          earshot.carries_word(open.plan, fake, player.room, word)
        }
      }
    } by {
      earshot.carries_no_new_word(open.plan, shut.plan, fake, player.room, word)
    }
  }
}
