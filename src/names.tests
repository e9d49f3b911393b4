import random { Rng }

// Each row has ways of typing one letter, and starts with the one that replies give. No two rows
// are the same letter, however alike they look.
const letters: List<List<Text>> = [
  ["e", "E"],
  ["é", "É", "e\u{301}", "E\u{301}"],
  ["\u{1ec7}", "\u{1ec6}", "e\u{323}\u{302}", "e\u{302}\u{323}", "Ê\u{323}"],
  ["k", "K", "\u{212a}"],
  ["ss", "SS", "ß", "\u{1e9e}"],
  ["σ", "ς", "Σ"],
  ["\u{435}", "\u{415}"],                       // The Cyrillic e.
  ["\u{91c}"],                                  // The Devanagari ja,
  ["\u{91c}\u{93c}", "\u{95b}"],                // and za.
  ["\u{b95}\u{bca}", "\u{b95}\u{bc6}\u{bbe}"],  // The Tamil ko.
  ["2"],
  ["²"],
  ["२"],
]

const spaces = " \t\n\r\u{b}\u{85}\u{a0}\u{1680}\u{2000}\u{200a}\u{2028}\u{202f}\u{205f}\u{3000}"
const unseen = "\u{200b}\u{200c}\u{200d}\u{feff}"

// Each letter is a row of `letters`.
type Word = List<Int>

fn random_words(edit rng: Rng) -> List<Word> {
  List.filled_by(
    rng.between(1, 3),
    _ => List.filled_by(rng.between(1, 4), _ => rng.below(letters.size)),
  )
}

fn run_of(edit rng: Rng, choices: Str, least: Int) -> Text {
  chars = choices.char_list()
  List.filled_by(rng.between(least, 2), _ => "{chars[rng.below(chars.size)]}").join("")
}

fn random_spelling(edit rng: Rng, words: [Word]) -> Text {
  var visible = run_of(edit rng, spaces, least: 0)
  for at, word in words {
    for letter in word {
      visible.add(letters[letter][rng.below(letters[letter].size)])
    }

    visible.add(run_of(edit rng, spaces, least: if at + 1 < words.size { 1 } else { 0 }))
  }

  var typed = run_of(edit rng, unseen, least: 0)
  for char in visible.chars { typed.add("{char}{run_of(edit rng, unseen, least: 0)}") }
  typed
}

test "however a name is typed, its key is its letters, with a space between words" (seed: u32) {
  var rng = random.new(seed)
  words = random_words(edit rng)
  typed = random_spelling(edit rng, words)
  plain = words.map(word => word.map(letter => letters[letter][0]).join("")).join(" ")
  expect name_key(typed) == plain and name_key(plain) == plain
}

test "a character that's left out of a key can't be a name by itself" {
  for code in 0..=0xffff {
    char = Char.of(u32(code)) else continue
    if name_key("{char}").is_empty() { expect Name.of("{char}") is none }
  }
}

// A closing is stored under its season's key, and is found by the key of that.
test "a key is its own key" {
  marks = each("", "\u{301}", "\u{345}\u{323}")
  for code in 0..=0x1ffff {
    char = Char.of(u32(code)) else continue
    key = name_key("{char}{marks}")
    expect name_key(key) == key
  }
}
