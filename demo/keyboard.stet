// A keyboard that turns what was heard into words, and offers the three likeliest sentences.
import viterbi

// The spellings of each sound, commonest first.
table spellings(sound: Str) -> Str {
  "ai"    => "I eye"
  "rait"  => "right write"
  "tu"    => "to two too"
  "teilz" => "tails tales"
  else    => ""
}

data Word { text: Str, rarity: Int }

fn words_for(sound: Str) -> List<Word> {
  var words = List<Word>()
  for text in spellings(sound).words() { words.push(Word { text, rarity: words.size }) }
  words
}

// How odd it is for one word to follow another, or none if it never does.
table oddness(before: Str, after: Str) -> Int? {
  "I"     | "write" => 0
  "write" | "two"   => 0
  "write" | "to"    => 2
  "two"   | "tales" => 0
  "two"   | "tails" => 2
  "eye"   | _       => none
  _       | _       => 5
}

fn main() {
  positions = "ai rait tu teilz".words().map(words_for)
  suggestions = viterbi.ranked(positions, 3, word => word.rarity, (a, b) => oddness(a.text, b.text))
  for path in suggestions {
    Console.print("{path.choices.map(word => word.text).join(" ")} (cost {path.cost})")
  }
}
