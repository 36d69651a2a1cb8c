// Plays the two nights that README.md shows, as it says to.
import server/scenarios { wait }
import ./relay { join, receive, send, wait_until }
import ./seed_4 { stolen, with_seed_4 }

test "README.md's first night ends in an escape" with scenarios {
  shout = ("ayu", "shout ular ikan mata besi\n")
  script = [
    ("ayu", "join rumah ayu\n"),
    ("budi", "join rumah budi\nstart\n"),
    ("ayu", "go attic-hatch\n"),
    ("budi", "go front-door\nopen teak-door\ngo teak-door\ngo low-door\nopen iron-door\n"),
    shout,
    shout,
    shout,
    shout,
    ("budi", "recall ayu\nchant ular ikan mata besi\n"),
    ("ayu", "go attic-hatch\ngo dark-arch\ngo carved-arch\ngo teak-door\ngo low-door\n"),
    ("budi", "quit\n"),
  ]

  with_seed_4(["--seals", "1"], () => {
    var printed = ""
    for (name, lines) in script {
      sent_at = Clock.monotonic()
      reply = send(name, lines)
      if name == "budi" { printed += reply }
      wait_until(sent_at + 500ms)
    }

    expect printed.contains("""
      lamp
      seals 1 loteng
      door iron-door open
      hear ayu iron-door ular ... besi
      hear ayu iron-door ular ... mata besi
      hear ayu iron-door ... mata besi
      hear ayu iron-door ... ikan mata ...
      recall 1.5 ayu iron-door ular ... besi
      recall 2.0 ayu iron-door ular ... mata besi
      recall 2.5 ayu iron-door ... mata besi
      recall 3.0 ayu iron-door ... ikan mata ...
      recall done
      said shout ular ikan mata besi
      seals 0
      came ayu low-door
      end escaped ayu budi
      """)
  })
}

test "in README.md's second night, budi is taken whenever in the 12 seconds he walks"
    with scenarios {
  with_seed_4(() => {
    join(["ayu", "budi"])
    nightfall = Clock.monotonic()
    _ = send("ayu", "start\nshout {stolen}\n")
    wait_until(nightfall + 10800ms)
    expect receive("budi").ends_with("""
      hear ayu front-door budi aku di sini cepat ikuti suaraku ... takut
      hear ayu front-door {stolen}

      """)
    wait_until(nightfall + each(11s, 16s, 17s, 21s, 22600ms))
    expect send("budi", "go front-door\ngo carved-arch\n").ends_with("creature here\ntaken\n")
    wait(15s)
    expect receive("budi").contains("""
      replay 10.7 faked ayu ruang-makan shout {stolen}
      replay 10.7 fooled budi front-door {stolen}
      """)
  })
}
