fn ten_words(volume: Volume, seed: Int) -> Speech {
  var rng = random.new(seed)
  Speech(List.filled_by(10, i => "w{i}"), volume, edit rng)
}

fn count_heard(speech: Speech, strength: Int) -> Int {
  speech.muffled(strength).count(word => word is not none)
}

test "each step of strength carries a tenth of the words" (seed: Int) {
  speech = ten_words(each(Volume.say, Volume.shout), seed)
  for strength in 0..=18 { expect count_heard(speech, strength) == min(strength, 10) }
}

test "a whisper is whole in its own room, and a quarter of it gets next door" (seed: Int) {
  speech = ten_words(:whisper, seed)
  expect with_gaps(speech.muffled(4)) == "w0 w1 w2 w3 w4 w5 w6 w7 w8 w9"
  expect 2 <= count_heard(speech, 1) <= 3
}

test "a word's place in the sentence doesn't decide whether it's lost" {
  for at in 0..10 {
    times_heard = List
      .filled_by(200, seed => ten_words(:say, seed))
      .count(speech => speech.muffled(5)[at] is not none)
    expect 70 <= times_heard <= 130
  }
}

expect with_gaps([none, none, "di", "dapur", none, none, none, "cepat"]) == "... di dapur ... cepat"
expect with_gaps([none, none]) == "..."
