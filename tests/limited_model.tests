// Runs generated calls on a stream with a limit, and compares each answer with a model that keeps
// every position, and works out afresh which sequences count.
import random
import viterbi { Decoder, DropRefusal, Ending, LimitedDecoder, PickRefusal, Pushed, Unreachable }
import ./long_model
import ./model { Candidate, Prices, Sequence, price, transition }

data Pick { position: Int, place: Int }

fn runs_through(sequence: Sequence, pick: Pick?) -> Bool {
  wanted = pick else return true
  sequence.indexes.size <= wanted.position or sequence.indexes[wanted.position] == wanted.place
}

// How the model finds its sequences.
type Search = try_every_sequence | carry_forward

type Call = push | settle(Int) | pick(Pick)

// `emitted` has the place of each choice that was emitted. `log` has each call that wasn't refused
// or dropped, and how many choices had been emitted when it returned.
data Model {
  search: Search,
  limit: Int,
  accepted: List<List<Candidate>> = [],
  emitted: List<Size> = [],
  log: List<(Call, Size)> = [],
}

// Returns the surviving paths among the sequences that count and run through the pick, best first.
fn Model.survivors(self, pick: Pick? = none) -> List<Sequence> {
  var survivors = List<Sequence>()
  match @search {
    :try_every_sequence => for sequence in model.every_sequence(@accepted) {
      counts = sequence.indexes[..@emitted.size] == @emitted and runs_through(sequence, pick)
      if counts and not survivors.any(other => other.indexes.last() == sequence.indexes.last()) {
        survivors.push(sequence)
      }
    }
    :carry_forward => {
      survivors = long_model.start()
      for position, candidates in @accepted {
        kept = if @emitted.get(position) is some(place) { Pick { position, place } } else { pick }
        survivors = long_model.next_survivors(survivors, candidates)
        survivors.retain(sequence => runs_through(sequence, kept))
      }
    }
  }

  model.in_order(survivors)
}

fn Model.pending(self) -> Int { @accepted.size - @emitted.size }

// Emits this sequence's choices, until there have been `count` in all.
fn Model.emit(edit self, sequence: Sequence, count: Int) -> List<Candidate> {
  choices = copy sequence.choices[@emitted.size..count]
  @emitted = sequence.indexes[..count]
  choices
}

fn Model.emit_agreed(edit self, survivors: [Sequence]) -> List<Candidate> {
  @emit(survivors[0], model.shared_choices(survivors).size)
}

// Returns none if the position is refused.
fn Model.push(edit self, candidates: [Candidate]) -> Pushed<Candidate>? {
  @accepted.push(candidates)
  survivors = @survivors()
  if survivors.is_empty() {
    _ = @accepted.pop()
    return none
  }

  var choices = @emit_agreed(survivors)
  forced = @pending() > @limit
  if forced { choices += @keep_guess(1) }
  @log.push((:push, @emitted.size))
  Pushed { choices, forced }
}

fn Model.settle(edit self, count: Int) -> List<Candidate> {
  choices = @keep_guess(count)
  @log.push((:settle(count), @emitted.size))
  choices
}

fn Model.keep_guess(edit self, count: Int) -> List<Candidate> {
  settled = @emit(@survivors()[0], @emitted.size + min(count, @pending()))
  settled + @emit_agreed(@survivors())
}

fn Model.pick(edit self, pick: Pick) -> List<Candidate> fails PickRefusal {
  if not (@emitted.size <= pick.position < @accepted.size) { fail :not_pending }
  if @accepted[pick.position].get(pick.place) is none { fail :not_in_list }
  survivors = @survivors(pick)
  if survivors.is_empty() { fail :unreachable }
  choices = @emit_agreed(survivors)
  @log.push((:pick(pick), @emitted.size))
  choices
}

// Goes back to before the newest position's push, and makes the later calls again. Each has to emit
// just what it did the first time.
fn Model.drop_newest(edit self) fails DropRefusal {
  pushed = @log.find_last_where(entry => entry.0 is :push) else fail :no_position
  var replay = copy self
  _ = replay.accepted.pop()
  replay.log.truncate(pushed)
  replay.emitted.truncate(replay.log.last()?.1 else 0)
  for (call, emitted) in @log[pushed..] {
    match call {
      :push => {}
      :settle(count) => _ = replay.settle(count)
      :pick(pick) => _ = replay.pick(pick) catch _ { fail :relied_on }
    }

    if replay.emitted != @emitted[..emitted] { fail :relied_on }
  }

  self = replay
}

fn Model.guess(self) -> Ending<Candidate> {
  best = @survivors()[0]
  Ending { choices: best.choices[@emitted.size..], total_cost: best.cost }
}

type Picked = emitted(List<Candidate>) | refused(PickRefusal)

fn outcome(pick: fn() -> List<Candidate> fails PickRefusal) -> Picked {
  :emitted(pick() catch reason { return :refused(reason) })
}

fn refusal_of(drop: fn() fails DropRefusal) -> DropRefusal? {
  drop() catch reason { return reason }
  none
}

// Holds the key down on copies, so that each position that can be dropped is tried.
fn check_drops(take stream: LimitedDecoder<Candidate>, take expected: Model) {
  loop {
    refusal = refusal_of(() => expected.drop_newest())
    expect refusal_of(() => stream.drop_newest()) == refusal
    expect stream.pending() == expected.pending() and stream.guess() == expected.guess()
    if refusal is not none { break }
  }
}

// Pushes each position. After about one in `rarity`, it settles, picks or flushes too. If it
// `drops`, it does that half as often.
fn check_calls(
  search: Search,
  positions: [List<Candidate>],
  limit: Int,
  rarity: Size,
  seed: u32,
  drops: Bool = false,
) {
  var rng = random.new(seed), stream = LimitedDecoder<Candidate>.new(limit)
  var expected = Model { search, limit }
  for candidates in positions {
    if expected.push(candidates) is some(pushed) {
      expect stream.push(candidates, price, transition) == pushed
    } else {
      expect stream.push(candidates, price, transition) fails Unreachable {
        position: expected.accepted.size,
      }
    }

    loop {
      expect stream.pending() == expected.pending() and stream.pending() <= limit
      expect stream.guess() == expected.guess()
      match rng.below(10 * rarity) {
        0 => {
          expect stream.flush() == expected.guess()
          expected = Model { search, limit }
        }
        1..=3 => {
          count = rng.below(4)
          expect stream.settle(count) == expected.settle(count)
          if drops { check_drops(stream, expected) }
        }
        4..=9 => {
          position = expected.emitted.size - 1 + rng.below(expected.pending() + 2)
          place = rng.below((expected.accepted.get(position)?.size else 1) + 2) - 1
          expect outcome(() => stream.pick(position, place))
            == outcome(() => expected.pick(Pick { position, place }))
          if drops { check_drops(stream, expected) }
        }
        10..=14 if drops => {
          expect refusal_of(() => stream.drop_newest()) == refusal_of(() => expected.drop_newest())
        }
        else => break
      }
    }
  }
}

type Limit = Int where 0 <= it <= 5

test "each call answers as trying every sequence does" (seed: u32, prices: Prices, limit: Limit) {
  check_calls(:try_every_sequence, model.problem(seed, 5, prices), limit, 2, ~seed)
}

test "each call of a long stream answers as the model does" (
  seed: u32,
  prices: Prices,
  limit: Limit,
) {
  check_calls(:carry_forward, model.problem(seed, 20, prices), limit, 3, ~seed)
  check_calls(:carry_forward, long_model.lanes(seed, 20, prices), 2 * limit, 5, ~seed)
}

test "with drops, each call answers as trying every sequence does" (
  seed: u32,
  prices: Prices,
  limit: Limit,
) {
  check_calls(:try_every_sequence, model.problem(seed, 5, prices), limit, 2, ~seed, drops: true)
}

test "with drops, each call of a long stream answers as the model does" (
  seed: u32,
  prices: Prices,
  limit: Limit,
) {
  check_calls(:carry_forward, model.problem(seed, 14, prices), limit, 3, ~seed, drops: true)
  check_calls(:carry_forward, long_model.lanes(seed, 14, prices), 2 * limit, 4, ~seed, drops: true)
}

// Which question a pricing function failed at.
data Broken { before: Size?, name: Size }

// The names whose prices fail, and the names whose incoming transitions do.
data Faults { prices: List<Int>, transitions: List<Int> }

// Breaks up to two of the questions that a position may be asked.
fn draw_faults(edit rng: random.Rng) -> Faults {
  var faults = Faults { prices: [], transitions: [] }
  for _ in 0..2 {
    name = rng.below(model.most_candidates)
    match rng.below(10) {
      0 => faults.prices.push(name)
      1 => faults.transitions.push(name)
      else => {}
    }
  }

  faults
}

// These two note each question.
fn noted_price(edit asked: List<Size>, candidate: Candidate, faults: Faults) -> Int {
  asked.push(candidate.name)
  if faults.prices.has(candidate.name) { fail Broken { before: none, name: candidate.name } }
  price(candidate)
}

fn noted_step(
  edit asked: List<(Size, Size)>,
  before: Candidate,
  after: Candidate,
  faults: Faults,
) -> Int? {
  asked.push((before.name, after.name))
  if faults.transitions.has(after.name) { fail Broken { before: before.name, name: after.name } }
  transition(before, after)
}

test "until it forces, a stream asks and answers as one without a limit" (
  seed: u32,
  prices: Prices,
  limit: Limit,
) {
  var rng = random.new(seed)
  var limited = LimitedDecoder<Candidate>.new(limit), plain = Decoder<Candidate>.new()
  for candidates in model.problem(seed, 40, prices) {
    var names = List<Size>(), pairs = List<(Size, Size)>(), failure = ""
    var plain_names = List<Size>(), plain_pairs = List<(Size, Size)>(), plain_failure = ""
    faults = draw_faults(edit rng)
    expected = plain.push(
      candidates,
      candidate => noted_price(edit plain_names, candidate, faults),
      (before, after) => noted_step(edit plain_pairs, before, after, faults),
    ) catch reason {
      plain_failure = "{reason}"
      []
    }

    pushed = limited.push(
      candidates,
      candidate => noted_price(edit names, candidate, faults),
      (before, after) => noted_step(edit pairs, before, after, faults),
    ) catch reason {
      failure = "{reason}"
      Pushed { choices: List<Candidate>(), forced: false }
    }

    expect names == plain_names and pairs == plain_pairs and failure == plain_failure
    expect pushed.forced == (plain.pending() > limit)
    if pushed.forced { break }
    expect pushed.choices == expected
    expect limited.guess() == plain.guess() and limited.pending() == plain.pending()
  }
}
