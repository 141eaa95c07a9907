import random

// Every line ending in the Unicode Standard's newline guidelines, and the vertical tab, which its
// rules for breaking lines add.
const endings: List<Text> = ["\n", "\r\n", "\r", "\u{b}", "\u{c}", "\u{85}", "\u{2028}", "\u{2029}"]

test "each line keeps its words and its number, with any mix of endings and comments" (seed: u64) {
  var rng = random.new(seed), text = "", expected = List<Statement>()
  for line in 1..=20 {
    if rng.below(4) > 0 {
      text.add("material m{line}")
      expected.push(Statement { line, words: ["material", "m{line}"] })
    }

    // The space keeps a CR apart from the next line's LF. The letters share bytes with endings.
    text.add(if rng.below(2) == 0 { " # Å … note" } else { " " })
    text.add(endings[rng.below(endings.size)])
  }

  expect split(text) == expected
}
