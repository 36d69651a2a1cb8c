// What it means for players and the creature to hear truly, and for it to repeat only what it
// heard.
part of night

// The volume and the words of an action that makes a sound.
spec fn Action.voiced(self) -> (Volume, List<Text>)? {
  match self {
    :speak(volume, words) => (volume, words)
    :chant(words) => (Volume.shout, words)
    :go(_) | :open(_) | :close(_) => none
  }
}

spec fn may_be_told(plan: Plan, player: Player, event: Event, notice: Notice) -> Bool {
  match notice {
    :hear(hearing) => match event {
      :spoke(utterance) | :faked(utterance) =>
        earshot.is_true_to(plan, utterance, player.room, hearing)
      else => false
    }
    :said(speech) =>
      event is :spoke(utterance) and utterance.voice == player.name and utterance.speech == speech
    else => keeps_charm_secret(event, Letter { to: player.name, notice })
  }
}

spec fn is_honest(overheard: [Hearing], event: Event) -> Bool {
  if event is :faked(fake) {
    phrasebook.was_overheard(overheard, fake.voice, fake.speech.words.map(word => word.text))
  }
}

// The creature has heard just what a player in its room would of this utterance, and nothing else.
spec fn Night.has_overheard(self, before: Night, utterance: Utterance) -> Bool {
  if earshot.is_in_earshot(before.plan, utterance, before.creature.room) {
    @phrasebook.overheard.last() is some(heard)
      and @phrasebook.overheard == before.phrasebook.overheard + [heard]
      and earshot.is_true_to(before.plan, utterance, before.creature.room, heard)
  } else {
    @phrasebook.overheard == before.phrasebook.overheard
  }
}

spec fn Night.has_lured_its_hearers(self, before: Night) -> Bool {
  if @entries.last() is some(entry) and entry.event is :faked(_) {
    @creature.lured == entry.letters.map(letter => letter.to)
      and every letter in entry.letters { letter.notice is :hear(_) }
  } else {
    @creature.lured == before.creature.lured
  }
}
