// Ranks candidates that are equal, but that the pricing functions can tell apart.

import viterbi

// Two dictionaries may list one word, each with its own rarity.
type Word { text: Text, rarity: Int }

Word is Equal {
  fn equals(self, other: Word) -> Bool { @text == other.text }
}

fn suggestions(entries: [(Text, Int)]) -> List<Text> {
  words = entries.map(((text, rarity)) => Word { text, rarity })
  paths = viterbi.ranked([words], 9, word => word.rarity, (_, _) => 0)
  paths.map(path => "{path.choices[0].text} {path.cost}")
}

test "a word with two prices is suggested once" {
  expect suggestions([("to", 5), ("to", 1), ("two", 3)]) == ["to 1", "two 3"]
}

test "a word with two prices is suggested at the lower one" {
  expect suggestions([("to", 5), ("to", 1), ("two", 0)]) == ["two 0", "to 1"]
}

test "a candidate isn't lost because an equal one can't be reached" {
  positions: List<List<F64>> = [[1.0], [0.0, -0.0, 2.0]]
  paths = viterbi.ranked(
    positions,
    9,
    _ => 0,
    (_, after) => if after.bits() == 0 { none } else { Int(after == 0.0) },
  )
  expect paths.map(path => path.choices) == [[1.0, 2.0], [1.0, -0.0]]
}
