import ./plan as plans

fn Recollections.hear(edit self, listener: Name, voice: Name, at: Duration, words: List<Text?>) {
  letter = Letter { to: listener, notice: :hear(Hearing { voice, via: :through(0), words }) }
  @add(plans.built_in(), at, [Letter { to: voice, notice: :miscast }, letter])
}

test "a recall has a voice's last five lines, even those with no word, oldest first" {
  var recollections = Recollections()
  for i in 0..6 {
    recollections.hear("budi", "ayu", 1260ms * i, ["w{i}", none, none])
  }

  recollections.hear("budi", "ayu", 7s, [none])
  expect recollections.recall("budi", "ayu") == """
    recall 2.5 ayu front-door w2 ...
    recall 3.8 ayu front-door w3 ...
    recall 5.0 ayu front-door w4 ...
    recall 6.3 ayu front-door w5 ...
    recall 7.0 ayu front-door ...
    recall done

    """
}

test "each listener has their own lines for each voice" {
  var recollections = Recollections()
  recollections.hear("budi", "ayu", 1s, ["halo"])
  for _ in 0..6 {
    recollections.hear("budi", "citra", 2s, ["ramai"])
    recollections.hear("citra", "ayu", 2s, ["rahasia"])
  }

  expect recollections.recall("budi", "ayu") == "recall 1.0 ayu front-door halo\nrecall done\n"
  expect recollections.recall("ayu", "budi") == "recall done\n"
}
