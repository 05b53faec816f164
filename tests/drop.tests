// Worked cases of dropping a stream's newest position. tests/limited.tests has those that need a
// limit.
import viterbi { Decoder, Ending, LimitedDecoder, Unreachable }
import ./failure { NoPrice }
import ./letters { Change, Offer, ending, names, roads, step }

type Kind = plain(Decoder<Char>) | limited(LimitedDecoder<Char>)

// Either kind of stream, and the changes of letter that its pushes allow.
data Stream { kind: Kind, changes: List<Change> }

// The test runs with no limit, and with one that it doesn't reach.
fn each_stream(changes: [Change] = [], limit: Int = 9) -> Stream {
  Stream { kind: each(Kind.plain(Decoder.new()), Kind.limited(LimitedDecoder.new(limit))), changes }
}

// Pricing a question mark fails.
fn price(offers: [Offer], name: Char) -> Int {
  if name == '?' { fail NoPrice {} }
  letters.price(offers, name)
}

// Returns the letters that were emitted.
fn Stream.push(edit self, offers: [Offer]) -> Text {
  choices = match edit @kind {
    :plain(decoder) =>
      decoder.push(names(offers), name => price(offers, name), (a, b) => step(@changes, a, b))
    :limited(decoder) => {
      pushed =
        decoder.push(names(offers), name => price(offers, name), (a, b) => step(@changes, a, b))
      expect not pushed.forced
      pushed.choices
    }
  }

  choices.map(name => "{name}").join("")
}

fn Stream.push_quietly(edit self, positions: [List<Offer>]) {
  for offers in positions { expect @push(offers) == "" }
}

fn Stream.drop_newest(edit self) {
  match edit @kind {
    :plain(decoder) => decoder.drop_newest()
    :limited(decoder) => decoder.drop_newest()
  }
}

fn Stream.pending(self) -> Size {
  match @kind {
    :plain(decoder) => decoder.pending()
    :limited(decoder) => decoder.pending()
  }
}

fn Stream.guess(self) -> Ending<Char> {
  match @kind {
    :plain(decoder) => decoder.guess()
    :limited(decoder) => decoder.guess()
  }
}

fn Stream.flush(edit self) -> Ending<Char> {
  match edit @kind {
    :plain(decoder) => decoder.flush()
    :limited(decoder) => decoder.flush()
  }
}

test "holding the key down drops each position in turn, and is then refused" {
  var stream = each_stream()
  stream.push_quietly(roads.positions)
  expect stream.guess() == ending("SSS", 4)
  stream.drop_newest()
  expect stream.pending() == 2 and stream.guess() == ending("HH", 2)
  stream.drop_newest()
  expect stream.guess() == ending("H", 1)
  stream.drop_newest()
  expect stream.pending() == 0 and stream.guess() == ending("", 0)
  expect stream.drop_newest() fails :no_position
  expect stream.push([('X', 5)]) == "X"
  expect stream.flush() == ending("", 5)
}

test "a position can be replaced, but not once it's flushed" {
  var stream = each_stream()
  stream.push_quietly(roads.positions[..2])
  stream.drop_newest()
  expect stream.push([('H', 7), ('S', 0)]) == ""
  expect stream.flush() == ending("SS", 2)
  expect stream.drop_newest() fails :no_position
  expect stream.guess() == ending("", 0)
}

test "a drop passes over a push that was refused, or whose pricing failed" {
  var stream = each_stream()
  stream.push_quietly(roads.positions)
  expect stream.push([]) fails Unreachable { position: 3 }
  stream.changes.push(('H', '?', 0))
  expect stream.push([('H', 0), ('?', 0)]) fails NoPrice {}
  stream.drop_newest()
  expect stream.guess() == ending("HH", 2)
  expect stream.push([]) fails Unreachable { position: 2 }
}

test "a path that the dropped position had ended comes back" {
  var stream = each_stream()
  stream.push_quietly(List.filled(2, [('A', 0), ('B', 1), ('C', 2)]))
  expect stream.push([('A', 0), ('B', 0)]) == ""
  expect stream.push([('C', 0)]) fails Unreachable { position: 3 }
  stream.drop_newest()
  expect stream.push([('B', 5), ('C', 0)]) == ""
  expect stream.guess() == ending("CCC", 4)
  expect stream.push([('C', 0)]) == "CCCC"
  expect stream.flush() == ending("", 4)
}

test "ties go as if the dropped position had never been pushed" {
  var stream = each_stream([('A', 'D', 0), ('B', 'C', 0)])
  stream.push_quietly([[('A', 0), ('B', 0)], [('C', 0), ('D', 0)]])
  expect stream.guess() == ending("BC", 0)
  stream.drop_newest()
  expect stream.guess() == ending("A", 0)
  expect stream.push([('D', 0), ('C', 0)]) == ""
  expect stream.flush() == ending("AD", 0)
}

test "with nothing left pending, the next transitions start from the last emitted choice" {
  var stream = each_stream([('H', 'S', 3)])
  expect stream.push([('H', 4)]) == "H"
  expect stream.push(roads.positions[0]) == ""
  expect stream.guess() == ending("H", 5)
  stream.drop_newest()
  expect stream.pending() == 0 and stream.guess() == ending("", 4)
  expect stream.drop_newest() fails :relied_on
  expect stream.push([('X', 0)]) fails Unreachable { position: 1 }
  expect stream.push([('S', 0)]) == "S"
  expect stream.flush() == ending("", 7)
}

// Without the second position, the answer would be H, and S has already gone out.
test "a position whose push emitted a choice can't be dropped, though it's still pending" {
  var stream = each_stream([('S', 'T', 3)])
  expect stream.push(roads.positions[0]) == ""
  expect stream.push([('S', 0), ('T', -1)]) == "S"
  expect stream.drop_newest() fails :relied_on
  expect stream.push([('S', 5), ('T', 0)]) == ""
  stream.drop_newest()
  expect stream.drop_newest() fails :relied_on
  expect stream.pending() == 1 and stream.flush() == ending("S", 2)
}

test "1,999 of 2,000 positions are dropped, one by one" {
  var stream = each_stream(limit: 2000)
  offers = List.filled_by(8, at => (Char("ABCDEFGH"[at]), Int(at) + 1))
  stream.push_quietly(List.filled(2000, offers))
  for left in reverse 1..2000 {
    stream.drop_newest()
    expect stream.pending() == left and stream.guess() == ending("A".repeat(left), i128(left))
  }

  expect stream.flush() == ending("A", 1)
}
