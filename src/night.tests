import ./plan as plans

// Seven rooms in a row, numbered from 0. Doorway n, named "dn", leads from room n to the next.
fn corridor() -> Plan {
  doors = ["open", "open", "archway", "open", "open", "open"]
  plans.parse(List.filled_by(6, n => "doorway d{n} r{n} r{n + 1} {doors[n]}").join("\n"))
}

// A night in the corridor, with the lamp in room 6 and each player in the given room.
fn night_with(placed: [(Name, RoomId)]) -> Night {
  players = placed.map(((name, room)) => Player { name, room })
  Night { plan: corridor(), lamp: 6, players, rng: random.new(1), length: 10m }
}

fn Night.does(edit self, name: Name, action: Action) { @act(name, action, @now) }

// What this player has been told since the entries were last taken.
fn Night.told(self, name: Name) -> List<Notice> {
  @entries
    .flat_map(entry => entry.letters)
    .filter(letter => letter.to == name)
    .map(letter => letter.notice)
}

test "players wake apart, away from the lamp, and see only their own rooms" (seed: Int) {
  names: List<Name> = ["a", "b", "c", "d", "e", "f", "g", "h"]
  night = Night(plans.built_in(), names, 10m, seed)
  expect Set.of(night.players.map(player => player.room) + [night.lamp]).size == 9
  for name in names { expect night.told(name) == [:view(night.look(name))] }
}

test "a move is seen in the two rooms, and nowhere else" {
  var night = night_with([("ayu", 1), ("budi", 1), ("citra", 2), ("dewi", 0)])
  night.does("ayu", :go("d1"))
  view = View { room: 2, has_lamp: false, others: ["citra"], doors: [(1, :open), (2, :archway)] }
  expect night.told("ayu") == [:view(view)]
  expect night.told("budi") == [:went("ayu", 1)]
  expect night.told("citra") == [:came("ayu", 1)]
  expect night.told("dewi").is_empty()
}

test "a closed door is seen from both sides, and stops a player until it's opened" {
  var night = night_with([("ayu", 1), ("budi", 2), ("citra", 3)])
  night.does("ayu", :close("d1"))
  expect night.told("ayu") == [:door(1, :closed)] and night.told("budi") == [:door(1, :closed)]
  expect night.told("citra").is_empty()

  expect night.does("budi", each(Action.go("d1"), Action.close("d1"))) fails :door_closed
  night.does("budi", :open("d1"))
  night.does("budi", :go("d1"))
  expect night.look("ayu").others == ["budi"]
}

test "a player can use only the doors of their own room" {
  var night = night_with([("ayu", 2)])
  expect night.does("ayu", each(Action.go("d0"), Action.close("d4"))) fails :no_such_doorway
  expect night.does("ayu", each(Action.open("d2"), Action.close("d2"))) fails :no_door
  expect night.does("ayu", :open("d1")) fails :door_open
  expect night.entries.is_empty()
}

test "the party escapes once everyone who is left is at the lamp" {
  var night = night_with([("ayu", 6), ("budi", 5), ("citra", 0)])
  night.does("budi", :go("d5"))
  expect night.look("budi").has_lamp and night.ending() is none
  night.leave("citra", 1s)
  expect night.ending() == Ending.escaped(["ayu", "budi"])
}

test "otherwise the night ends at dawn, or when nobody is left" {
  var night = night_with([("ayu", 0)])
  night.advance(10m - 1ms)
  expect night.ending() is none
  night.advance(10m)
  expect night.ending() == Ending.dawn
  night.leave("ayu", 10m)
  expect night.ending() == Ending.nobody_left
}
