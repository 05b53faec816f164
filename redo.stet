// Makes a choice early, by working out a window's columns again for just the sequences that keep
// it.

part of window

// Decides the pending position `at` as the cheapest surviving path does, and returns the choices
// that are then agreed.
internal fn Window.keep_guess<Candidate: Owned + Copy>(
  edit self,
  at: Size,
  candidate_cost: fn(Candidate) -> Int,
  transition_cost: fn(Candidate, Candidate) -> Int?,
) -> List<Candidate> {
  proved require at < @size() and @can_redo(candidate_cost, transition_cost)

  claim @is_narrowed(old self, at, result, candidate_cost, transition_cost)
  claim (old self).guess_starts_with(result[..at + 1])
  claim @has_kept(
    old self,
    at,
    (old self).guessed_place(at + 1, (old self).size()),
    result,
    candidate_cost,
    transition_cost,
  )

  var place = trellis.cheapest_place(@newest().cells)
  spec end = place
  proof walk_size(@pending.items(), @size())
  for later in reverse at + 1..@pending.size {
    invariant @survives(later, place)
    invariant place_in(@pending.items(), at + 1, later, place) == @guessed_place(at + 1, @size())
    invariant later <= @path(end).size and identical(@path_at(later, place), @path(end)[..later])

    proof walk_size(@pending.items(), later + 1)
    place = trellis.parent_of(@pending[later].cells, place)
  }

  @keep_only(at, place, candidate_cost, transition_cost)
    else panic("a surviving path keeps every choice that was emitted")
}

// Rules out the other candidates of the pending position `at`, and returns the choices that are
// then agreed, which include that one. Returns none, and changes nothing, if that would leave no
// path.
internal fn Window.keep_only<Candidate: Owned + Copy>(
  edit self,
  at: Size,
  place: Size,
  candidate_cost: fn(Candidate) -> Int,
  transition_cost: fn(Candidate, Candidate) -> Int?,
) -> List<Candidate>? {
  proved require at < @size() and place < @width(at) and @can_redo(candidate_cost, transition_cost)

  claim if result is some(choices) {
    @is_narrowed(old self, at, choices, candidate_cost, transition_cost)
      and identical(choices[at], (old self).layer(at + 1).candidates[place])
  } else {
    identical(self, old self)
  }

  claim if result is some(choices) {
    @has_kept(old self, at, place, choices, candidate_cost, transition_cost)
  } else {
    @cannot_keep(at, place, candidate_cost, transition_cost)
  }

  claim if (old self).survives(at + 1, place) {
    result is some(choices) and identical(choices[..at + 1], (old self).path_at(at + 1, place))
  }

  columns = @columns_through(at, place, candidate_cost, transition_cost)
  proof redo_narrows(self, columns, at, place, @size(), candidate_cost, transition_cost)
  if not trellis.is_reachable(columns[@pending.size]) { return none }

  spec earlier = self
  spec redone = columns
  @set_columns(columns)
  spec middle = self
  choices = @take_agreed()
  proof redo_is_taken(self, middle, earlier, redone, at, place, candidate_cost, transition_cost)
  choices
}

// Works out the columns again, from the decided position's to the newest, for just the sequences
// that keep the emitted choices and pick `place` at the pending position `at`.
//
// It can't start at `at`. A cell that no surviving path uses may be for a path that doesn't keep
// the emitted choices, where a dearer one does.
fn Window.columns_through(
  self,
  at: Size,
  place: Size,
  candidate_cost: fn(Candidate) -> Int,
  transition_cost: fn(Candidate, Candidate) -> Int?,
) -> List<Column> {
  proved require @has_room(longest_stream)

  claim result.size == @size() + 1
    and @are_redone_columns(result, at, place, candidate_cost, transition_cost)

  start = if @decided.agreed is some(emitted) { trellis.only(@decided.cells, emitted) } else { [] }
  var columns: List<Column> = [start]
  for other, layer in @pending {
    invariant columns.size == other + 1
      and @are_redone_columns(columns, at, place, candidate_cost, transition_cost)
    invariant trellis.has_room(columns[other], longest_stream - @size() + other)

    cells = trellis.next_column(
      @before(other).candidates,
      columns[other],
      layer.candidates,
      candidate_cost,
      transition_cost,
    )
    columns.push(if other == at { trellis.only(cells, place) } else { cells })
  }

  columns
}

fn Window.before(self, at: Size) -> read Layer<Candidate> {
  if at == 0 { @decided } else { @pending[at - 1] }
}

// Replaces the pending positions' columns, which follow the decided one's in `columns`, and marks
// the paths that now survive.
fn Window.set_columns(edit self, take columns: List<Column>) {
  proved require @can_set(columns)

  claim @has_columns(old self, old columns)

  spec before = @pending.items()
  spec all = columns
  for at in reverse 0..@pending.size {
    invariant @pending.size == before.size and columns == all[..at + 1]
    invariant every other, layer in @pending.items() {
      identical(layer.candidates, before[other].candidates)
        and (other < at or layer.cells == all[other + 1])
    }

    invariant every done in at..@pending.size { has_right_marks(@pending.items(), done) }

    cells = columns.remove(at + 1)
    marks = if at == @pending.size - 1 {
      newest_marks(cells)
    } else {
      @pending[at + 1].surviving_parents(cells.size)
    }

    @pending[at].cells = cells
    @pending[at].set_marks(marks)
  }
}
