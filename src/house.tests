import ./plan as plans
import ./samples { four_rooms }

fn corridor() -> Settings {
  Settings { plan: plans.parse(four_rooms), night_length: 10m, seals: 0, seed: 1 }
}

fn started(settings: Settings, names: [Name]) -> House {
  var house = House(Clock.monotonic())
  for name in names { house.join(name, Clock.monotonic()) }
  house.play(names[0], :start, settings, Clock.monotonic())
  house
}

fn House.send(edit self, name: Name, line: Str, now: MonotonicTime) {
  :play(play) = command.parse(line) else panic("not a command for a house")
  @play(name, play, corridor(), now)
}

fn House.receive(edit self, name: Name) -> Text {
  @take_output(name).parts.map(part => part.value).join("")
}

test "everyone gets the whole story once the night is over, and not before" {
  began = Clock.monotonic()
  var house = started(corridor(), ["ayu", "budi"])
  house.send("ayu", "go ab", began + 500ms)
  house.send("ayu", "say lampunya ada di sini", began + 1200ms)
  house.send("budi", "go bc", began + 2s)
  house.send("budi", "close ab", began + 2s)
  house.send("budi", "open ab", began + 2s)
  for name in ["ayu", "budi"] { expect not house.receive(name).contains("replay") }

  house.send("budi", "go ab", began + 2500ms)
  ending = """
    end escaped ayu budi
    replay 0.0 lamp a
    replay 0.0 creature d
    replay 0.0 woke ayu b
    replay 0.0 woke budi c
    replay 0.5 moved ayu a
    replay 1.2 spoke ayu a say lampunya ada di sini
    replay 1.2 heard budi bc lampunya ... di ...
    replay 1.2 stole ayu di
    replay 2.0 moved budi b
    replay 2.0 door budi ab closed
    replay 2.0 door budi ab open
    replay 2.5 moved budi a
    replay done

    """
  expect house.receive("ayu") == "came budi ab\n{ending}"
  expect house.receive("budi").ends_with(ending)
}

test "a step that's read after dawn is too late, even if the timer has yet to run" {
  began = Clock.monotonic()
  var house = started(corridor(), ["ayu", "budi"])
  house.send("ayu", "go ab", began)
  house.send("budi", "go bc", began)
  house.send("budi", "go ab", began + 10m)
  expect house.receive("ayu").contains("\nend dawn\n")
}

test "without a seed, nights start in different ways" {
  settings = Settings { plan: plans.built_in(), night_length: 10m, seals: 0, seed: none }
  var house = House(Clock.monotonic()), openings = Set<Text>()
  for name in ["ayu", "budi"] { house.join(name, Clock.monotonic()) }
  _ = house.receive("ayu")
  for _ in 0..20 {
    house.play("ayu", :start, settings, Clock.monotonic())
    house.end_night(:dawn, Clock.monotonic())
    openings.add(house.receive("ayu"))
  }

  expect openings.size >= 15
}

test "a replay has nothing from the night before" {
  now = Clock.monotonic()
  var house = started(corridor(), ["ayu", "budi"])
  house.send("ayu", "say kemarin", now)
  house.end_night(:dawn, Clock.monotonic())
  expect house.receive("ayu").contains("spoke ayu b say kemarin")

  house.send("ayu", "start", now)
  house.end_night(:dawn, Clock.monotonic())
  expect not house.receive("ayu").contains("kemarin")
}

test "a night ends when its replay is full, and the replay has all of it" {
  now = Clock.monotonic()
  var house = started(corridor(), ["ayu", "budi"]), shouts = 0, received = ""
  while not received.contains("end ") {
    house.send("ayu", "shout {"a".repeat(500)}", now)
    shouts += 1
    received = house.receive("budi")
  }

  expect received.contains("end replay_full\n") and received.size > 4 << 20
  expect received.count(" spoke ayu ") == shouts
}
