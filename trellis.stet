// One step of the Viterbi algorithm. Every way of decoding goes through it, so that they all break
// ties alike.
//
// Throughout the package, a candidate's place is where it is in its position's list, from 0.

import ./rules { longest_stream }

part proofs/trellis

// The cheapest path that ends at some candidate. `parent` is the place of the candidate that the
// path picks at the position before, and means nothing at the first position.
//
// A position adds two Ints to a total, so an i128 has room for 2^63 positions at any prices.
pub data Cell { total: i128, parent: Size }

// Has a cell for each candidate of a position, or none if no allowed path reaches that candidate.
pub type Column = List<Cell?>

// Works out a position's column from the candidates and the cells of the position before it, which
// are both empty at the start of a sequence.
internal fn next_column<Candidate, E>(
  previous: [Candidate],
  previous_cells: [Cell?],
  candidates: [Candidate],
  candidate_cost: fn(Candidate) -> Int fails E,
  transition_cost: fn(Candidate, Candidate) -> Int? fails E,
) -> Column fails E {
  require previous.size == previous_cells.size
  proved require has_room(previous_cells, longest_stream)

  // This one holds even if the functions have side effects, or change their answers.
  claim if succeeds {
    result.size == candidates.size and is_linked(result, previous_cells)
  }

  claim if succeeds {
    is_column(result, previous, previous_cells, candidates, candidate_cost, transition_cost)
  }

  var column = Column()
  column.reserve(candidates.size)
  for place, candidate in candidates {
    // Each cell so far is the cheapest way to its candidate.
    invariant every done in 0..place {
      is_cell(
        column[done],
        previous,
        previous_cells,
        candidates[done],
        candidate_cost,
        transition_cost,
      )
    }

    arrival =
      cheapest_arrival(previous_cells, parent => transition_cost(previous[parent], candidate))
    column.push(match arrival {
      some(cell) => Cell { ..cell, total: cell.total + candidate_cost(candidate) }
      none => none
    })
  }

  column
}

// Returns the cheapest way to go on from one of these cells, where `step_cost` prices the step from
// each place. A tie goes to the lowest place. With no cells, the sequence starts here, for free.
fn cheapest_arrival<E>(cells: [Cell?], step_cost: fn(Size) -> Int? fails E) -> Cell? fails E {
  proved require has_room(cells, longest_stream)

  claim if succeeds and result is some(cell) { continues(cell, cells, 1) }
  claim if succeeds and cells.size == 0 { result == Cell { total: 0, parent: 0 } }
  claim if succeeds and cells.size > 0 {
    is_cheapest(result, cells, cells.size, place => step_cost(place) catch _ { none }, 0)
  }

  if cells.is_empty() { return Cell { total: 0, parent: 0 } }

  var cheapest: Cell? = none
  for parent, entry in cells {
    invariant is_cheapest(cheapest, cells, parent, place => step_cost(place) catch _ { none }, 0)

    cell = entry else continue
    step = step_cost(parent) else continue
    total = cell.total + step
    if cheapest is some(found) and found.total <= total { continue }
    cheapest = Cell { total, parent }
  }

  cheapest
}

// Returns the column with every candidate but this one ruled out.
pub fn only(cells: [Cell?], kept: Size) -> Column {
  List.filled_by(cells.size, place => if place == kept { cells[place] } else { none })
}

// Returns the place of each reachable candidate, for `follow` to carry forward.
pub fn own_places(cells: [Cell?]) -> List<Size?> {
  List.filled_by(cells.size, place => if cells[place] is none { none } else { place })
}

// Given the place that each path to the position before picks at some earlier one, returns the same
// for the paths to these cells.
pub fn follow(places: [Size?], cells: [Cell?]) -> List<Size?> {
  cells.map(entry => if entry is some(cell) { places[cell.parent] } else { none })
}

pub fn is_reachable(cells: [Cell?]) -> Bool { cells.any(cell => cell is not none) }

// Returns the cost of the cheapest path that ends in this column, with its last place as `parent`.
internal fn cheapest_end(cells: [Cell?]) -> Cell {
  proved require has_room(cells, longest_stream)
  proved require cells.size == 0 or any cell in cells { cell is not none }

  claim is_cheapest_end(result, cells)

  cheapest_arrival(cells, _ => 0) else panic("an unreachable position is never kept")
}

// Returns just that last place.
internal fn cheapest_place(cells: [Cell?]) -> Size {
  proved require has_room(cells, longest_stream) and any cell in cells { cell is not none }

  claim result == place_of_cheapest(cells)
  claim cells.get(result) is some(some(cell))
    and is_cheapest_end(Cell { total: cell.total, parent: result }, cells)

  end = cheapest_end(cells)
  proof end_is_unique(end, cells)
  end.parent
}

// Returns the place that the cheapest path to this candidate picks at the position before.
pub fn parent_of(cells: [Cell?], place: Size) -> Size {
  cells[place]?.parent else panic("a path only passes through reachable candidates")
}

// Returns the choices of the cheapest path that ends at this place of the last position.
internal fn path_to<Candidate: Copy>(
  positions: [List<Candidate>],
  columns: [Column],
  last_place: Size,
) -> List<Candidate> {
  require positions.size == columns.size
  proved require is_well_formed(columns, positions)
  proved require columns.size > 0 and has_cell(columns[columns.size - 1], last_place)

  claim identical(result, walk_back(positions, columns, columns.size, last_place))

  var choices = List<Candidate>(), place = last_place
  for position in reverse 0..positions.size {
    invariant position == 0 or has_cell(columns[position - 1], place)
    invariant identical(
      walk_back(positions, columns, position, place) + choices.reversed(),
      walk_back(positions, columns, columns.size, last_place),
    )

    choices.push(positions[position][place])
    place = parent_of(columns[position], place)
  }

  choices.reverse()
  choices
}
