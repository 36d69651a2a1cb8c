// The words that break a seal, which one player reads in the mirror.
import random { Rng }
import ./names { Name }

const words_per_charm = 4

const vocabulary: List<Text> = [
  "abu", "air", "akar", "angin", "api", "asap", "awan", "ayam", "bambu", "batu", "bayang", "beras",
  "besi", "bintang", "bukit", "bulan", "bumi", "bunga", "burung", "cincin", "danau", "darah",
  "daun", "debu", "duri", "emas", "embun", "garam", "gunung", "hujan", "hutan", "ikan", "jarum",
  "kabut", "kain", "kayu", "kelapa", "keris", "kucing", "kunci", "langit", "laut", "lilin", "madu",
  "malam", "mata", "mawar", "melati", "mimpi", "ombak", "padi", "pagi", "pasir", "perak", "petir",
  "pohon", "rambut", "senja", "sungai", "tali", "tanah", "telur", "tulang", "ular",
]

pub data Charm { reader: Name, words: List<Text> }

pub fn Charm.draw(reader: Name, edit rng: Rng) -> Charm {
  Charm { reader, words: rng.sample(vocabulary, words_per_charm) }
}

pub fn Charm.matches(self, chanted: [Text]) -> Bool {
  chanted.map(word => word.lower_ascii()) == @words
}

expect vocabulary.size >= 64 and Set.of(vocabulary).size == vocabulary.size
expect vocabulary.all(word => word.bytes.all(byte => byte is 'a'..='z'))

test "a charm is four different words, and any word may be among them" {
  var rng = random.new(1), drawn = Set<Text>()
  for _ in 0..500 {
    words = Charm.draw("ayu", edit rng).words
    expect words.size == 4 and Set.of(words).size == 4
    drawn.extend(words)
  }

  expect drawn == Set.of(vocabulary)
}

test "only the same words in the same order match, in any capitals" {
  charm = Charm { reader: "ayu", words: ["api", "batu", "daun", "emas"] }
  expect charm.matches(["API", "Batu", "daun", "emaS"])
  wrong =
    each("batu api daun emas", "api batu daun", "api batu daun emas emas", "api batu daun emas!")
  expect not charm.matches(wrong.words().map(word => Text(word)))
}
