// Scenes in the built-in house with seed 4, which README.md uses too. ayu wakes in lorong, budi in
// teras and the creature in dapur. The lamp is in gudang, and the mirror's rooms are loteng, teras
// and kamar-anak.
import ./relay { Nightfall, receive, send, start_night, wait_until, with_relay }

pub fn with_seed_4(options: [Str] = [], scene: fn()) {
  with_relay(["--seed", "4"] + options, scene)
}

// The night has just begun.
pub fn with_night(scene: fn()) {
  with_seed_4(() => {
    _ = start_night()
    scene()
  })
}

pub const stolen = "budi aku di sini cepat ikuti suaraku jangan takut"

// Two seconds into the night, ayu has shouted the words that the creature will call out.
pub fn with_stolen_shout(options: [Str] = [], scene: fn(Nightfall)) {
  with_seed_4(options, () => {
    nightfall = start_night()
    wait_until(nightfall.at + 2s)
    expect send("ayu", "shout {stolen}\n") == "said shout {stolen}\n"
    scene(nightfall)
  })
}

// The same night, 12 seconds in. The creature has called from ruang-makan, and only budi heard it.
// The scene gets the time when the night began.
pub fn with_creature_waiting(scene: fn(MonotonicTime)) {
  with_stolen_shout(nightfall => {
    wait_until(nightfall.at + 11800ms)
    expect receive("ayu") == "" and receive("budi").ends_with("hear ayu front-door {stolen}\n")
    scene(nightfall.at)
  })
}

pub const loteng = "room loteng\ndoorway attic-hatch open lorong\nmirror\n"
pub const to_loteng = "go low-door\ngo teak-door\ngo carved-arch\ngo dark-arch\ngo attic-hatch\n"

// The text has to be these lines and then a charm. Returns the charm's words.
pub fn charm_after(lines: Str, text: Str) -> Text {
  expect text.starts_with("{lines}charm ")
  words = text.trim_prefix("{lines}charm ").trim_suffix("\n")
  expect words.words().count() == 4
  words
}

// ayu is with the mirror, and budi at the lamp. The scene gets the words of her charm.
pub fn with_charm(seals: Str?, scene: fn(Text)) {
  option: List<Str> = if seals is some(count) { ["--seals", count] } else { [] }
  with_seed_4(option, () => {
    _ = start_night()
    charm = charm_after(loteng, send("ayu", "go attic-hatch\n"))
    walk = send("budi", "go front-door\nopen teak-door\ngo teak-door\ngo low-door\n")
    expect walk.ends_with("\nlamp\nseals {seals else "3"} loteng\n")
    expect not walk.words().any(word => word == "charm" or charm.words().has(word))
    expect send("budi", "open iron-door\n") == "door iron-door open\n"
    scene(charm)
  })
}
