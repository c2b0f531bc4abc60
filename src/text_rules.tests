import random
import ./samples

test "a label is one line that can be seen, in any script" {
  expect Label.of(each("Zoë O'Neill", "宮崎 葵", "é".repeat(200))) is not none
  expect Label.of(each("", " ", "\u{3000}", "Ann\nDirected by Ann", "é".repeat(201))) is none
}

test "every other letter, digit, mark of punctuation and symbol can be seen" {
  blanks = Set.of(samples.blanks())
  for char in samples.chars_in_category(each("L", "N", "P", "S")) {
    expect can_be_seen(char) != blanks.has(char)
  }
}

// ## Matching

test "every letter matches its capital and its small letter, as one character or several" {
  for letter in samples.chars_in_category("L") {
    for retyped in [unicode.upper(letter), unicode.lower(letter), unicode.nfd(letter)] {
      expect label_key("a{retyped}") == label_key("a{letter}")
    }
  }
}

// The ways that one letter may be typed. No two of these are the same letter.
data Letter { ways: List<Text>, needs_no_spaces: Bool = false }

const letters: List<Letter> = [
  Letter { ways: ["i", "ı", "I", "İ", "I\u{307}"] },
  Letter { ways: ["ị", "Ị", "ı\u{323}", "İ\u{323}"] },
  Letter { ways: ["í", "Í", "ı\u{301}"] },
  Letter { ways: ["z", "Z"] },
  Letter { ways: ["ż", "Z\u{307}"] },
  Letter { ways: ["u", "U"] },
  Letter { ways: ["ù", "U\u{300}"] },
  Letter { ways: ["ư", "Ư"] },
  Letter { ways: ["и", "И"] },
  Letter { ways: ["й", "И\u{306}"] },
  Letter { ways: ["α", "ά", "Α", "Ά", "ἄ", "Α\u{301}", "α\u{200b}\u{301}"] },
  Letter { ways: ["ι", "ί", "ΐ", "Ϊ", "ῖ"] },
  Letter { ways: ["σ", "ς", "Σ"] },
  Letter { ways: ["'", "’", "‘", "ʼ"] },
  Letter { ways: ["-"] },
  Letter { ways: ["क"] },
  Letter { ways: ["कु"] },
  Letter { ways: ["宮", "宮\u{fe00}"], needs_no_spaces: true },
  Letter { ways: ["𠮷"], needs_no_spaces: true },
  Letter { ways: ["々"], needs_no_spaces: true },
  Letter { ways: ["か"], needs_no_spaces: true },
  Letter { ways: ["が", "か\u{3099}"], needs_no_spaces: true },
  Letter { ways: ["カ"], needs_no_spaces: true },
  Letter { ways: ["ー"], needs_no_spaces: true },
  Letter { ways: ["ｶﾞ"], needs_no_spaces: true },
  Letter { ways: ["김", "\u{1100}\u{1175}\u{11b7}"], needs_no_spaces: true },
]

// Types three letters, with or without spaces. Also returns how they read: as the letters' numbers,
// with -1 for each space that counts.
fn random_spelling(edit rng: random.Rng) -> (Text, List<Int>) {
  var typed = "", reading = List<Int>()
  for _ in 0..3 {
    number = rng.below(letters.size)
    Letter { ways, needs_no_spaces } = letters[number]
    if rng.below(2) == 0 {
      typed.add(rng.choice([" ", "  ", "\u{3000}", " \u{200b} "]) else panic("there's a choice"))
      if reading.last() is some(last)
          and not letters[last].needs_no_spaces
          and not needs_no_spaces {
        reading.push(-1)
      }
    }

    typed.add(ways[rng.below(ways.size)])
    reading.push(number)
  }

  (typed, reading)
}

test "two spellings match just if they have the same letters, and the same spaces where those count" {
  var rng = random.new(29), keys = Map<List<Int>, Text>(), readings = Map<Text, List<Int>>()
  for _ in 0..200_000 {
    (typed, reading) = random_spelling(edit rng)
    key = label_key(typed)
    expect keys.get_or_insert(reading, key) == key
    expect readings.get_or_insert(key, reading) == reading
  }
}
