// What several of a night's proofs need: counts of what's on record, and what one player was told.
part of night

spec fn fakes_in(entries: [Entry]) -> Int { entries.count(entry => entry.event is :faked(_)) }
spec fn speeches_in(entries: [Entry]) -> Int { entries.count(entry => entry.event is :spoke(_)) }

spec fn unsealings_in(entries: [Entry]) -> Int {
  entries.count(entry => entry.event is :unsealed(_, _))
}

spec fn Night.has_no_new_voice(self, before: Night) -> Bool {
  fakes_in(@entries) == fakes_in(before.entries)
    and speeches_in(@entries) == speeches_in(before.entries)
}

spec fn Night.has_no_new_voice_or_unsealing(self, before: Night) -> Bool {
  @has_no_new_voice(before) and unsealings_in(@entries) == unsealings_in(before.entries)
}

fn Night.is_only_one_named(self, name: Name) -> Bool {
  @players.count(player => player.name == name) == 1
}

// All that this player is told, in order.
spec fn notices_to(name: Name, entries: [Entry]) -> [Notice] {
  entries.flat_map(entry => notices_in(name, entry.letters))
}

spec fn notices_in(name: Name, letters: [Letter]) -> [Notice] {
  letters.filter(letter => letter.to == name).map(letter => letter.notice)
}

spec fn listed(notice: Notice?) -> [Notice] {
  if notice is some(one) { [one] } else { [] }
}

// Of an event's letters, a player with a name of their own gets just what they perceive.
proof fn gets_own_letter(night: Night, players: [Player], one: Player, event: Event) {
  spec named = players.count(player => player.name == one.name)
  spec letters = players.filter_map(player => Letter {
    to: player.name,
    notice: try night.perceive(player, event),
  })

  claim if named == 0 { notices_in(one.name, letters).is_empty() }
  claim if named == 1 and players.has(one) {
    notices_in(one.name, letters) == listed(night.perceive(one, event))
  }

  if not players.is_empty() {
    gets_own_letter(night, players[..players.size - 1], one, event)
  }
}
