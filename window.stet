// The positions of a stream that have no choice yet, and where the surviving paths run through
// them. A surviving path is the cheapest one to a reachable candidate of the newest position.

import ./trellis { Cell, Column }

// `survives` marks the candidates that some surviving path picks.
pub type Layer<Candidate: Owned> {
  pub readonly candidates: List<Candidate>,
  pub readonly cells: Column,
  survives: List<Bool>,
}

// `decided` is the last position that left the window, or an empty one at the start. It's kept
// because the next transitions start from it if nothing is pending.
pub type Window<Candidate: Owned> { decided: Layer<Candidate>, pending: Deque<Layer<Candidate>> }

pub fn Window.new() -> Window<Candidate> {
  Window { decided: Layer { candidates: [], cells: [], survives: [] }, pending: Deque() }
}

pub fn Window.size(self) -> Size { @pending.size }

pub fn Window.newest(self) -> read Layer<Candidate> { @pending.last() else @decided }

// Adds a position, and unmarks what was only on the paths that it doesn't continue.
pub fn Window.add(edit self, take candidates: List<Candidate>, take cells: Column) {
  survives = cells.map(cell => cell is not none)
  @pending.push_back(Layer { candidates, cells, survives })

  // Stopping at the first layer that doesn't change keeps a long disagreement cheap. A layer can
  // only change as often as it or the next one has marks to lose, so over a whole stream this loop
  // takes a few steps for each pair of neighbouring candidates.
  for at in reverse 0..@pending.size - 1 {
    parents = @pending[at + 1].surviving_parents(@pending[at].cells.size)
    if parents == @pending[at].survives { break }
    @pending[at].survives = parents
  }
}

// Marks the candidates that the surviving paths pick at the position before, which has `count`.
fn Layer.surviving_parents(self, count: Size) -> List<Bool> {
  var marks = List.filled(count, false)
  for index, survives in @survives {
    if survives { marks[trellis.parent_of(@cells, index)] = true }
  }

  marks
}

// Removes the oldest positions for as long as the surviving paths agree, and returns their choices.
pub fn Window.take_agreed<Candidate: Owned + Copy>(edit self) -> List<Candidate> {
  var choices = List<Candidate>()
  while @pending.first() is some(oldest) and only_mark(oldest.survives) is some(index) {
    @decided = @pending.remove(0)
    choices.push(@decided.candidates[index])
  }

  choices
}

fn only_mark(marks: [Bool]) -> Size? {
  first = try marks.find(true)
  if marks[first + 1..].has(true) { none } else { first }
}

// Returns the pending choices of the surviving path that ends at this index.
pub fn Window.path_to<Candidate: Owned + Copy>(self, last_index: Size) -> List<Candidate> {
  var choices = List<Candidate>(), index = last_index
  for at in reverse 0..@pending.size {
    choices.push(@pending[at].candidates[index])
    index = trellis.parent_of(@pending[at].cells, index)
  }

  choices.reverse()
  choices
}
