// The terms of a Decoder's claims.

part of viterbi

internal spec fn Decoder.is_new(self) -> Bool {
  @accepted == 0 and @pending() == 0 and @window.size() == 0 and @cells().size == 0
}

internal spec fn Decoder.accepted_count(self) -> Int { @accepted }

internal spec fn Decoder.droppable_count(self) -> Int { @droppable }

internal spec fn Decoder.current_window(self) -> Window<Candidate> { @window }

// The column of the newest position.
internal spec fn Decoder.cells(self) -> [Cell?] { @window.newest().cells }

internal spec fn Decoder.cannot_reach<Candidate: Owned, E>(
  self,
  candidates: [Candidate],
  candidate_cost: fn(Candidate) -> Int fails E,
  transition_cost: fn(Candidate, Candidate) -> Int? fails E,
) -> Bool {
  newest = @window.newest()
  newest.candidates.size == newest.cells.size and every candidate in candidates {
    trellis.is_cell(
      none, newest.candidates, newest.cells, candidate, candidate_cost, transition_cost,
    )
  }
}

// This is `earlier` after it has accepted these candidates. Each new surviving path continues an
// old one, and begins with what was emitted.
internal spec fn Decoder.follows<Candidate: Owned, E>(
  self,
  earlier: Decoder<Candidate>,
  candidates: [Candidate],
  emitted: [Candidate],
  candidate_cost: fn(Candidate) -> Int fails E,
  transition_cost: fn(Candidate, Candidate) -> Int? fails E,
) -> Bool {
  previous = earlier.window.newest()
  @accepted == earlier.accepted + 1
    and identical(@window.newest().candidates, candidates)
    and trellis.is_column(
      @cells(),
      previous.candidates,
      previous.cells,
      candidates,
      candidate_cost,
      transition_cost,
    )
    and (any cell in @cells() { cell is not none })
    and every place, entry in @cells() {
      if entry is some(cell) {
        identical(
          emitted + @window.path(place),
          earlier.window.path(cell.parent) + [candidates[place]],
        )
      }
    }
}

internal spec fn Decoder.is_same_as(self, other: Decoder<Candidate>) -> Bool {
  @window.is_same_as(other.window) and @accepted == other.accepted and @droppable == other.droppable
}

// This is `earlier` without its newest position.
internal spec fn Decoder.is_dropped_from(self, earlier: Decoder<Candidate>) -> Bool {
  earlier.window.extends(@window)
    and @accepted == earlier.accepted - 1
    and @droppable == earlier.droppable - 1
}

// The ending is the rest of the cheapest surviving path.
internal spec fn Decoder.ends_with(self, ending: Ending<Candidate>) -> Bool {
  any place in 0..max(@cells().size, 1) {
    trellis.is_cheapest_end(Cell { total: ending.total_cost, parent: place }, @cells())
      and identical(ending.choices, @window.path(place))
  }
}

// The decoder has read the positions that these columns are for, and its surviving paths are
// theirs, less what it has emitted.
internal spec fn Decoder.matches(
  self,
  positions: [List<Candidate>],
  columns: [Column],
  emitted: [Candidate],
) -> Bool {
  count = columns.size
  if count == 0 { return @is_new() and emitted.size == 0 }

  @accepted == count
    and count <= positions.size
    and identical(@window.newest().candidates, positions[count - 1])
    and @cells() == columns[count - 1]
    and (any cell in @cells() { cell is not none })
    and every place, cell in @cells() {
      if cell is not none {
        identical(
          emitted + @window.path(place),
          trellis.walk_back(positions, columns, count, place),
        )
      }
    }
}
