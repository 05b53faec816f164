// The positions of a stream that have no choice yet, and where the surviving paths run through
// them. A surviving path is the cheapest one to a reachable candidate of the newest position.
//
// This file keeps those paths marked, and gives up the choices that they agree on. redo.stet makes
// a choice before they agree.

import ./rules { longest_stream }
import ./trellis { Cell, Column }

part redo, proofs/marks, proofs/window, proofs/redo, proofs/drops, proofs/either_order

// `survives` marks the candidates that some surviving path picks, and `agreed` is the marked one if
// there's just one. That's worked out only when the marks change, since every push asks it of the
// oldest layer, which may be far wider than the newest.
pub type Layer<Candidate: Owned> {
  pub readonly candidates: List<Candidate>,
  pub readonly cells: Column,
  survives: List<Bool>,
  pub readonly agreed: Size?,
}
  claim is_only_mark(@agreed, @survives)

fn Layer.new(take candidates: List<Candidate>, take cells: Column) -> Layer<Candidate> {
  survives = newest_marks(cells)
  Layer { candidates, cells, agreed: only_mark(survives), survives }
}

// At the newest position, a surviving path ends at every reachable candidate.
fn newest_marks(cells: [Cell?]) -> List<Bool> { cells.map(cell => cell is not none) }

fn Layer.set_marks(edit self, take marks: List<Bool>) {
  @agreed = only_mark(marks)
  @survives = marks
}

// `decided` is the last position that left the window, or an empty one at the start. It's kept
// because the next transitions start from it if nothing is pending.
//
// `at` is always a pending position, counted from the oldest. A `level` counts the decided one too,
// so the pending position `at` has the level `at + 1`.
pub type Window<Candidate: Owned> {
  pub readonly decided: Layer<Candidate>,
  pub readonly pending: Deque<Layer<Candidate>>,
}
  claim @decided.candidates.size == @decided.cells.size and is_marked(@pending.items())
  claim @newest().cells.size == 0 or any cell in @newest().cells { cell is not none }
  claim @decided.is_start_of(@pending.items())
  claim are_linked(@decided.cells, @pending.items())

pub fn Window.new() -> Window<Candidate> {
  claim result.size() == 0 and result.newest().cells.size == 0

  Window { decided: Layer.new([], []), pending: Deque() }
}

pub fn Window.size(self) -> Size { @pending.size }

// Returns how many candidates a pending position has.
pub fn Window.width(self, at: Size) -> Size { @pending[at].candidates.size }

pub fn Window.newest(self) -> read Layer<Candidate> { @pending.last() else @decided }

// Adds a position, and unmarks what was only on the paths that it doesn't continue.
internal fn Window.add(edit self, take candidates: List<Candidate>, take cells: Column) {
  proved require @can_add(candidates, cells)

  claim @size() == (old self).size() + 1 and @extends(old self)
  claim identical(@newest().candidates, old candidates) and @newest().cells == old cells
  claim every place, entry in old cells {
    if entry is some(cell) {
      identical(@path(place), (old self).path(cell.parent) + [(old candidates)[place]])
    }
  }

  spec before = @pending.items()
  @pending.push_back(Layer.new(candidates, cells))
  update_marks(edit @pending)
  proof same_walks(@pending.items(), before, before.size)
}

// Removes the newest position, and marks again the paths that it had ended.
internal fn Window.remove_newest(edit self) {
  proved require @can_drop(1) and @paths_disagree()

  claim (old self).extends(self)
  claim @size() == 0 or @paths_disagree()

  spec before = @pending.items()
  _ = @pending.pop_back()
  edit newest = @pending.last() else return
  newest.set_marks(newest_marks(newest.cells))
  update_marks(edit @pending)
  proof layer_is_linked(old self, @pending.size)
  proof same_places(@pending.items(), before, 0, @pending.size)
  proof same_places(@pending.items(), before, 1, @pending.size)
  prove if @decided.agreed is not none { @decided.is_start_of(@pending.items()) } by {
    marks_start_at(@pending.items(), @pending.size, @decided.agreed else 0)
  }
}

// Brings the earlier layers' marks into line with the last one's.
//
// Stopping at the first layer that doesn't change keeps a long disagreement cheap. While positions
// are only added, a layer can only change as often as it or the next one has marks to lose, so over
// a whole stream this takes a few steps for each pair of neighbouring candidates.
fn update_marks<Candidate: Owned>(edit layers: Deque<Layer<Candidate>>) {
  spec last = (old layers).size - 1
  spec lacks_no_mark = last == 0 or (old layers)[last].has_marked_parents((old layers)[last - 1])

  proved require layers.size > 0 and is_marked_but_for(layers.items(), last - 1)
  proved require every at in 1..layers.size {
    trellis.has_parents(layers[at].cells, layers[at - 1].cells)
  }

  claim has_same_paths(layers.items(), (old layers).items()) and is_marked(layers.items())
  claim if lacks_no_mark { layers[0].has_no_more_marks((old layers)[0]) }

  spec before = layers.items()
  for at in reverse 0..layers.size - 1 {
    invariant has_same_paths(layers.items(), before) and is_marked_but_for(layers.items(), at - 1)
    invariant every other in 0..at { identical(layers[other], before[other]) }
    invariant if lacks_no_mark { layers[at].has_no_more_marks(before[at]) }

    parents = layers[at + 1].surviving_parents(layers[at].cells.size)
    if parents == layers[at].survives { break }
    spec earlier = layers.items()
    layers[at].set_marks(parents)

    // Without this step, the proof takes a minute.
    proof staleness_moves_back(layers.items(), earlier, at)
  }
}

// Marks the candidates that the surviving paths pick at the position before, which has `count`.
fn Layer.surviving_parents(self, count: Size) -> List<Bool> {
  proved require every place, survives in @survives {
    if survives {
      @cells.get(place) is some(some(cell)) and cell.parent < count
    }
  }

  claim result.size == count
  claim every parent in 0..count {
    result[parent] == any place in 0..@survives.size { @leads_from(parent, place) }
  }

  var marks = List.filled(count, false)
  for place, survives in @survives {
    // The marks are the parents of the survivors so far.
    invariant every parent in 0..count {
      marks[parent] == any done in 0..place { @leads_from(parent, done) }
    }

    if survives { marks[trellis.parent_of(@cells, place)] = true }
  }

  marks
}

// Removes the oldest positions for as long as the surviving paths agree, and returns their choices.
pub fn Window.take_agreed<Candidate: Owned + Copy>(edit self) -> List<Candidate> {
  claim @continues(old self, result) and result.size + @size() == (old self).size()
  claim @size() == 0 or @paths_disagree()
  claim @gave_up_agreed_as(old self, result)
  claim if result.size == 0 { identical(self, old self) }

  var choices = List<Candidate>()
  while @pending.first() is some(oldest) and oldest.agreed is some(place) {
    // Every surviving path begins with the choices that have been taken.
    invariant is_marked(@pending.items()) and @continues(old self, choices)
    invariant choices.size + @size() == (old self).size()
    invariant @decided.is_start_of(@pending.items()) and @gave_up_some_agreed(old self)
    invariant are_linked(@decided.cells, @pending.items())

    proof walks_start_at_mark(@pending.items(), @pending.size, place)
    proof taken_grows(old self, choices.size, place)
    @decided = @pending.remove(0)
    choices.push(@decided.candidates[place])
  }

  proof unagreed_paths_disagree(self)
  choices
}

fn only_mark(marks: [Bool]) -> Size? {
  claim is_only_mark(result, marks)

  first = try marks.find(true)
  if marks[first + 1..].has(true) { none } else { first }
}

// Returns the pending choices of the surviving path that ends at this place. `choice_of` copies
// out just the part of a candidate that's wanted, since the rest may be far larger.
internal fn Window.path_to<Candidate: Owned, Choice: Owned>(
  self,
  last_place: Size,
  choice_of: pure fn(Candidate) -> Choice,
) -> List<Choice> {
  proved require @size() == 0 or trellis.has_cell(@newest().cells, last_place)

  claim identical(result, @path(last_place).map(choice_of))

  var choices = List<Choice>(), place = last_place
  for at in reverse 0..@pending.size {
    invariant at == 0 or @pending[at - 1].survives.get(place) == true
    invariant identical(
      walk_back(@pending.items(), at, place).map(choice_of) + choices.reversed(),
      @path(last_place).map(choice_of),
    )

    choices.push(choice_of(@pending[at].candidates[place]))
    place = trellis.parent_of(@pending[at].cells, place)
  }

  choices.reverse()
  choices
}
