// Why closing a door can't bring anyone a new word of the creature's: it makes the same call or
// none, and that call carries no further.
part of night

// The creature's next turn brings this word to this player.
spec fn Night.turn_brings(self, name: Name, word: Text) -> Bool {
  not @creature.is_waiting(@now)
    and @choose_lure() is some(chosen)
    and @brings(@fake_of(chosen), name, word)
}

spec fn Night.brings(self, fake: Utterance, name: Name, word: Text) -> Bool {
  any player in @players {
    player.name == name
      and not @is_in(fake.voice, player.room)
      and earshot.carries_word(@plan, fake, player.room, word)
  }
}

// What `call` would say, since a claim can't make a call that edits the night.
fn Night.fake_of(self, chosen: Lure) -> Utterance {
  var rng = copy @rng
  phrase = @phrasebook.phrases[chosen.phrase]
  speech = Speech(phrase.words, chosen.volume, edit rng)
  Utterance { voice: phrase.voice, room: @creature.room, speech }
}

proof fn shut_turn_brings_no_more(open: Night, shut: Night, doorway: DoorwayId) {
  require plan.closes_door(open.plan, shut.plan, doorway)
  require identical(shut, Night { ..open, plan: shut.plan })
  claim if open.choose_lure() returns _ {
    every name: Name, word: Text {
      if shut.turn_brings(name, word) { open.turn_brings(name, word) }
    }
  }

  (room, phrases, targets) = (open.creature.room, open.phrasebook.phrases, open.targets())
  lure.closing_a_door_changes_no_call(
    open.plan, shut.plan, doorway, room, phrases, targets, open.now,
  )
  if open.choose_lure() returns _ and shut.choose_lure() is some(chosen) {
    fake = open.fake_of(chosen)
    prove every word: Text {
      every player in open.players {
        if earshot.carries_word(shut.plan, fake, player.room, word) {
          earshot.carries_word(open.plan, fake, player.room, word)
        }
      }
    } by {
      earshot.carries_no_new_word(open.plan, shut.plan, fake, player.room, word)
    }
  }
}
