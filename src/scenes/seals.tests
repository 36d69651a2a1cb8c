// Scenes with a sealed lamp.
import tasks
import server/scenarios { wait }
import ../samples { three_rooms }
import ./relay { receive, replay_at_dawn, send, start_night, with_plan }
import ./seed_4 { charm_after, loteng, stolen, to_loteng, with_charm, with_stolen_shout }

const gudang =
  "room gudang\ndoorway low-door open kamar-nenek\ndoorway iron-door open dapur\nlamp\n"

const from_lorong = "go dark-arch\ngo carved-arch\ngo teak-door\ngo low-door\n"
const to_lamp = "go attic-hatch\n{from_lorong}"

// The text has to begin with a `hear` line that has two or three of the words. Returns the rest.
fn after_hearing(source: Str, words: Str, text: Str) -> Text {
  (line, rest) = text.cut('\n')
  expect line.starts_with("hear {source} ")
  heard = line.trim_prefix("hear {source} ").words().filter(word => word != "...")
  expect 2 <= heard.size <= 3 and words.words().filter(word => heard.has(word)) == heard
  rest else ""
}

// The replay's events, without their times.
fn events_at_dawn() -> Text {
  replay_at_dawn("ayu")
    .lines()
    .filter_map(line => "{try (try line.strip_prefix("replay ")).cut(' ').1}\n")
    .join("")
}

test "only a charm's reader sees it when they look" with scenarios {
  with_charm(seals: none, charm => {
    expect send("ayu", "look\n") == "{loteng}charm {charm}\n"
    expect send("budi", "look\n") == "{gudang}seals 3 loteng\n"
  })
}

test "a charm breaks one seal when it's chanted, and none when it's shouted" with scenarios {
  with_charm(seals: none, charm => {
    _ = send("ayu", "shout {charm}\n")
    expect after_hearing("ayu iron-door", charm, receive("budi")) == ""
    expect send("budi", "shout {charm}\n") == "said shout {charm}\n"
    expect after_hearing("budi attic-hatch", charm, receive("ayu")) == ""

    [a, b, c, d] = charm.words().list() else panic("a charm has four words")
    typed = "{a.upper_ascii()} {b} {c} {d}"
    expect send("budi", "chant {typed}\n") == "said shout {typed}\nseals 2 teras\n"
    expect after_hearing("budi attic-hatch", typed, receive("ayu")) == "mirror gone\n"
    expect send("budi", "chant {typed}\n") == "said shout {typed}\nmiscast\n"

    replay = events_at_dawn()
    after = (replay.cut_text("spoke budi gudang shout {typed}\n").1 else "").lines()
    expect after[0].starts_with("heard ayu ") and after[1].starts_with("stole budi ")
    expect after[2..4] == ["unsealed budi", "mirror teras"]
  })
}

test "a charm is pieced together from four shouts" with scenarios {
  with_charm(seals: none, charm => {
    expect charm == "ular ikan mata besi"
    wait(500ms)
    for _ in 0..4 {
      _ = send("ayu", "shout {charm}\n")
      wait(900ms)
    }

    expect send("budi", "recall ayu\nchant {charm}\n") == """
      hear ayu iron-door ular ... besi
      hear ayu iron-door ular ... mata besi
      hear ayu iron-door ... mata besi
      hear ayu iron-door ... ikan mata ...
      recall 1.0 ayu iron-door ular ... besi
      recall 2.0 ayu iron-door ular ... mata besi
      recall 3.0 ayu iron-door ... mata besi
      recall 4.0 ayu iron-door ... ikan mata ...
      recall done
      said shout ular ikan mata besi
      seals 2 teras

      """
  })
}

test "a miscast kills the charm, and its reader gets another" with scenarios {
  with_charm(seals: none, charm => {
    [a, b, c, d] = charm.words().list() else panic("a charm has four words")
    wrong = each("{b} {a} {c} {d}", "{a} {b} {c}", "{charm} {d}")
    expect send("budi", "chant {wrong}\n") == "said shout {wrong}\nmiscast\n"
    told = receive("ayu")
    expect told.starts_with("hear budi attic-hatch ")
    next = charm_after("{told.lines()[0]}\nfaded\n", told)
    expect next != charm
    expect events_at_dawn().contains("\nmiscast budi\nfaded ayu\ncharm ayu {next}\n")
  })
}

test "a reader can't chant at the mirror, or carry the charm to the lamp" with scenarios {
  with_charm(seals: none, charm => {
    expect send("ayu", "chant {charm}\n")
      == "error not_at_lamp a charm has to be chanted at the lamp\n"
    expect receive("budi") == "" and send("ayu", "look\n") == "{loteng}charm {charm}\n"

    step = send("ayu", "go attic-hatch\n")
    expect step.starts_with("room lorong\n") and step == send("ayu", "look\n") + "faded\n"
    expect send("ayu", from_lorong).ends_with("{gudang}seals 3 loteng\nwith budi\n")
    expect send("ayu", "chant {charm}\n") == "said shout {charm}\nmiscast\n"
    expect receive("budi") == "came ayu low-door\nhear ayu here {charm}\nmiscast\n"
  })
}

test "company kills a charm, and there's a new one once the reader is alone" with scenarios {
  with_charm(seals: none, charm => {
    expect send("budi", to_loteng).ends_with("{loteng}with ayu\n")
    expect receive("ayu") == "came budi attic-hatch\nfaded\n"
    (line, news) = each(("go attic-hatch\n", "went budi attic-hatch\n"), ("quit\n", "party ayu\n"))
    _ = send("budi", line)
    expect charm_after(news, receive("ayu")) != charm
  })
}

test "the party escapes once the last seal has broken" with scenarios {
  with_charm(seals: "1", charm => {
    expect send("budi", "chant {charm}\n") == "said shout {charm}\nseals 0\n"
    expect send("budi", "chant {charm}\n") == "error no_seals the lamp has no seals left\n"
    expect send("budi", "look\n") == gudang
    expect after_hearing("budi attic-hatch", charm, receive("ayu")) == "mirror gone\n"
    expect send("ayu", to_lamp).contains("{gudang}with budi\nend escaped ayu budi\n")
    expect receive("budi").starts_with("came ayu low-door\nend escaped ayu budi\n")
  })
}

test "the last player can carry a charm to the lamp" with scenarios {
  with_charm(seals: "1", charm => {
    _ = send("budi", "quit\n")
    expect not send("ayu", to_lamp).contains("faded")
    expect send("ayu", "chant {charm}\n")
      .starts_with("said shout {charm}\nseals 0\nend escaped ayu\n")
  })
}

test "if the reader steps out just as it's chanted, a charm is either spent or dead"
    with scenarios {
  with_charm(seals: none, charm => {
    (step, chant) = simulate(
      only: [],
      () => tasks.all(() => send("ayu", "go attic-hatch\n"), () => send("budi", "chant {charm}\n")),
    )
    outcome = if step.contains("\nfaded\n") { "miscast" } else { "seals 2 teras" }
    expect chant == "said shout {charm}\n{outcome}\n"
    expect step.contains("\nfaded\n") != step.contains("\nmirror gone\n")
  })
}

// With this seed the lamp is in b, and everyone wakes in a.
fn with_three_rooms(scene: fn()) {
  with_plan(three_rooms, ["--seals", "5", "--seed", "9"], scene)
}

test "players who wake together get no charm, and the mirror goes back and forth" with scenarios {
  with_three_rooms(() => {
    view = "night 600\nroom a\ndoorway x archway b\nmirror\n"
    expect start_night().openings == ["{view}with budi\n", "{view}with ayu\n"]
    _ = send("budi", "go x\n")
    expect send("ayu", "go x\n").contains("\nseals 5 a\n")
    for (doorway, left) in [("x", "4 c"), ("y", "3 a"), ("x", "2 c"), ("y", "1 a"), ("x", "0")] {
      seen = send("ayu", "go {doorway}\n")
      charm = seen.cut_text("\ncharm ").1 else panic("she should have a charm")
      expect send("budi", "chant {charm}").ends_with("\nseals {left}\n")
      expect send("ayu", "go {doorway}\n").contains("\nend escaped ayu budi\n") == (left == "0")
    }
  })
}

test "if several players chant one charm at once, it breaks one seal" with scenarios {
  with_three_rooms(() => {
    chanters = ["budi", "citra", "dewi"]
    _ = start_night(["ayu", "budi", "citra", "dewi"])
    for name in chanters { _ = send(name, "go x\n") }
    charm = charm_after("went budi x\nwent citra x\nwent dewi x\n", receive("ayu"))
    replies = simulate(only: [], () => tasks.map(chanters, name => send(name, "chant {charm}\n")))
    for reply in replies {
      outcomes = reply.lines().filter(line => line.starts_with("seals ") or line == "miscast")
      expect outcomes == ["seals 4 c", "miscast", "miscast"]
    }
  })
}

// The lines are what the relay sent before there were seals.
test "seals add one line to the replay of the stolen shout, and no other" with scenarios {
  (seals, added) = each(("0", ""), ("3", "\nreplay 0.0 mirror loteng"))
  with_stolen_shout(["--seals", seals], nightfall => {
    wait(13900ms)
    night = send("budi", "go front-door\ngo carved-arch\n")
    expect send("ayu", "quit\n") == ""
    expect nightfall.openings[1] + night + receive("budi") == """
      night 600
      room teras
      doorway front-door open ruang-tamu
      hear ayu front-door budi aku di sini cepat ikuti suaraku ... takut
      hear ayu front-door {stolen}
      room ruang-tamu
      doorway front-door open teras
      doorway carved-arch archway ruang-makan
      doorway teak-door closed kamar-nenek
      doorway painted-door open kamar-anak
      room ruang-makan
      doorway carved-arch archway ruang-tamu
      doorway bead-curtain archway dapur
      doorway dark-arch archway lorong
      creature here
      taken
      party budi
      end nobody_left
      replay 0.0 lamp gudang
      replay 0.0 creature dapur
      replay 0.0 woke ayu lorong
      replay 0.0 woke budi teras{added}
      replay 2.0 spoke ayu lorong shout {stolen}
      replay 2.0 heard budi front-door budi aku di sini cepat ikuti suaraku ... takut
      replay 2.0 stole ayu {stolen}
      replay 5.5 creature ruang-makan
      replay 10.7 faked ayu ruang-makan shout {stolen}
      replay 10.7 fooled budi front-door {stolen}
      replay 16.0 moved budi ruang-tamu
      replay 16.0 moved budi ruang-makan
      replay 16.0 taken budi ruang-makan
      replay 16.1 left ayu
      replay done

      """
  })
}
