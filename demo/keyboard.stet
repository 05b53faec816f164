// A keyboard that turns what was heard into words, and offers the three likeliest sentences. Then
// it takes the same sounds one at a time, with a wrong one that the typist corrects.
import viterbi { Decoder }

// The spellings of each sound, commonest first.
table spellings(sound: Str) -> Str {
  "ai"    => "I eye"
  "rait"  => "right write"
  "tu"    => "to two too"
  "teilz" => "tails tales"
  "seilz" => "sales sails"
  else    => ""
}

data Word { text: Text, rarity: Int }

fn words_for(sound: Str) -> List<Word> {
  var words = List<Word>()
  for text in spellings(sound).words() { words.push(Word { text, rarity: words.size }) }
  words
}

// How odd it is for one word to follow another, or none if it never does.
table oddness(before: Str, after: Str) -> Int? {
  "I"     | "write" => 0
  "write" | "two"   => 0
  "write" | "to"    => 2
  "two"   | "tales" => 0
  "two"   | "tails" => 2
  "to"    | "sales" => 0
  "two"   | "sails" => 2
  "eye"   | _       => none
  _       | _       => 5
}

fn rarity(word: Word) -> Int { word.rarity }

fn follows(before: Word, after: Word) -> Int? { oddness(before.text, after.text) }

fn sentence(words: [Word], cost: i128) -> Text {
  "{words.map(word => word.text).join(" ")} (cost {cost})"
}

// Prints the likeliest sentence after each key.
fn type_in(keys: Str) {
  var decoder = Decoder<Word>.new(), emitted = List<Word>()
  for key in keys.words() {
    if key == "backspace" {
      decoder.drop_newest() catch refusal {
        Console.print("{key}: refused, since {refusal}")
        continue
      }
    } else {
      emitted += decoder.push(words_for(key), rarity, follows)
    }

    guess = decoder.guess()
    Console.print("{key}: {sentence(copy emitted + guess.choices, guess.total_cost)}")
  }
}

fn main() {
  positions = "ai rait tu teilz".words().map(words_for)
  for path in viterbi.ranked(positions, 3, rarity, follows) {
    Console.print(sentence(path.choices, path.cost))
  }

  // The wrong sound turns "two" into "to", until it's dropped. The right one makes "two" final, so
  // it has to stay.
  type_in("ai rait tu seilz backspace teilz backspace")
}
