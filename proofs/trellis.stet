// What makes a column right, and why a trellis of right columns holds the cheapest sequence.

part of trellis

pub spec fn has_cell(cells: [Cell?], place: Int) -> Bool {
  0 <= place < cells.size and cells[place] is not none
}

// The sum of `count` Ints can be this number.
pub spec fn is_sum_of(count: Int, total: Int) -> Bool {
  -count * (1 << 63) <= total <= count * (1 << 63)
}

// The cell goes on from a reachable one, or starts the sequence, and adds `prices` Ints to it.
pub spec fn continues(cell: Cell, previous: [Cell?], prices: Int) -> Bool {
  if previous.size == 0 { return is_sum_of(prices, cell.total) }

  cell.parent < previous.size
    and previous[cell.parent] is some(parent)
    and is_sum_of(prices, cell.total - parent.total)
}

// Following a parent from this column never leads to a missing cell.
pub spec fn is_linked(cells: [Cell?], previous: [Cell?]) -> Bool {
  every entry in cells {
    if entry is some(cell) { continues(cell, previous, 2) }
  }
}

// The same, whatever the totals are.
pub spec fn has_parents(cells: [Cell?], previous: [Cell?]) -> Bool {
  every entry in cells {
    if previous.size > 0 and entry is some(cell) { has_cell(previous, cell.parent) }
  }
}

// No total is too large for a path through `count` positions, so the next can't overflow.
pub spec fn has_room(cells: [Cell?], count: Int) -> Bool {
  every entry in cells {
    if entry is some(cell) { is_sum_of(2 * count, cell.total) }
  }
}

// What keeps a walk through the first positions' columns from panicking, whatever the prices were.
pub spec fn is_well_formed<Candidate>(columns: [Column], positions: [List<Candidate>]) -> Bool {
  columns.size <= positions.size and every at, cells in columns {
    cells.size == positions[at].size
      and (any cell in cells { cell is not none })
      and has_room(cells, at + 1)
      and (at == 0 or is_linked(cells, columns[at - 1]))
  }
}

// `entry` is the cheapest way to go on from one of the first `count` cells and then pay `price`,
// with a tie going to the lowest place. It's none only if there's no way.
pub spec fn is_cheapest(
  entry: Cell?,
  cells: [Cell?],
  count: Int,
  step_cost: fn(Size) -> Int?,
  price: Int,
) -> Bool {
  require 0 <= count <= cells.size

  is_real = if entry is some(way) {
    way.parent < count
      and cells[way.parent] is some(cell)
      and step_cost(way.parent) is some(step)
      and way.total == cell.total + step + price
  } else {
    true
  }

  is_real and every parent in 0..count {
    if cells[parent] is some(cell) and step_cost(parent) is some(step) {
      entry is some(way)
        and (way.total < cell.total + step + price
          or (way.total == cell.total + step + price and way.parent <= parent))
    }
  }
}

pub spec fn is_cell<Candidate, E>(
  entry: Cell?,
  previous: [Candidate],
  previous_cells: [Cell?],
  candidate: Candidate,
  candidate_cost: fn(Candidate) -> Int fails E,
  transition_cost: fn(Candidate, Candidate) -> Int? fails E,
) -> Bool {
  require previous.size == previous_cells.size

  price = rules.price(candidate, candidate_cost)
  if previous.size == 0 {
    return entry is some(cell) and cell.total == price and cell.parent == 0
  }

  is_cheapest(
    entry,
    previous_cells,
    previous.size,
    parent => rules.step(previous[parent], candidate, transition_cost),
    price,
  )
}

pub spec fn is_column<Candidate, E>(
  cells: [Cell?],
  previous: [Candidate],
  previous_cells: [Cell?],
  candidates: [Candidate],
  candidate_cost: fn(Candidate) -> Int fails E,
  transition_cost: fn(Candidate, Candidate) -> Int? fails E,
) -> Bool {
  cells.size == candidates.size
    and previous.size == previous_cells.size
    and every place in 0..cells.size {
      is_cell(
        cells[place],
        previous,
        previous_cells,
        candidates[place],
        candidate_cost,
        transition_cost,
      )
    }
}

// These are the columns of the first positions, and each but the last has a candidate.
pub spec fn is_trellis<Candidate, E>(
  columns: [Column],
  positions: [List<Candidate>],
  candidate_cost: fn(Candidate) -> Int fails E,
  transition_cost: fn(Candidate, Candidate) -> Int? fails E,
) -> Bool {
  columns.size <= positions.size and every at in 0..columns.size {
    if at == 0 {
      is_column(columns[0], [], [], positions[0], candidate_cost, transition_cost)
    } else {
      positions[at - 1].size > 0
        and is_column(
          columns[at],
          positions[at - 1],
          columns[at - 1],
          positions[at],
          candidate_cost,
          transition_cost,
        )
    }
  }
}

// The choices at the first `count` positions, found by following parents from `place` in the last.
pub spec fn walk_back<Candidate>(
  positions: [List<Candidate>],
  columns: [Column],
  count: Int,
  place: Int,
) -> [Candidate] {
  if count <= 0 or count > positions.size or count > columns.size { return [] }
  if not (0 <= place < positions[count - 1].size and place < columns[count - 1].size) { return [] }
  cell = columns[count - 1][place] else return []
  walk_back(positions, columns, count - 1, cell.parent) + [positions[count - 1][place]]
}

// Following parents from a cell gives an allowed sequence, which costs that cell's total.
pub proof fn walk_is_real<Candidate, E>(
  positions: [List<Candidate>],
  columns: [Column],
  count: Int,
  place: Int,
  candidate_cost: fn(Candidate) -> Int fails E,
  transition_cost: fn(Candidate, Candidate) -> Int? fails E,
) {
  spec choices = walk_back(positions, columns, count, place)

  require is_trellis(columns, positions, candidate_cost, transition_cost)
  require 1 <= count <= columns.size, 0 <= place < columns[count - 1].size
  require columns[count - 1][place] is not none

  claim choices.size == count and identical(choices[count - 1], positions[count - 1][place])
  claim rules.is_allowed(positions, choices, transition_cost)
  claim columns[count - 1][place] is some(cell)
    and cell.total == rules.cost_of(choices, candidate_cost, transition_cost)

  if count > 1 and columns[count - 1][place] is some(cell) {
    walk_is_real(positions, columns, count - 1, cell.parent, candidate_cost, transition_cost)
  }
}

// An allowed sequence ends at a reachable candidate, whose total is no more than the sequence
// costs.
pub proof fn nothing_is_cheaper<Candidate, E>(
  positions: [List<Candidate>],
  columns: [Column],
  choices: [Candidate],
  candidate_cost: fn(Candidate) -> Int fails E,
  transition_cost: fn(Candidate, Candidate) -> Int? fails E,
) {
  spec last = choices.size - 1

  require is_trellis(columns, positions, candidate_cost, transition_cost)
  require 1 <= choices.size <= columns.size, rules.is_allowed(positions, choices, transition_cost)

  claim every place, candidate in positions[last] {
    if identical(candidate, choices[last]) {
      columns[last][place] is some(cell)
        and cell.total <= rules.cost_of(choices, candidate_cost, transition_cost)
    }
  }

  if last > 0 {
    nothing_is_cheaper(positions, columns, choices[..last], candidate_cost, transition_cost)
  }
}

// The first column that has no cell marks the first position that no sequence reaches.
pub proof fn dead_end_is_real<Candidate, E>(
  positions: [List<Candidate>],
  columns: [Column],
  candidate_cost: fn(Candidate) -> Int fails E,
  transition_cost: fn(Candidate, Candidate) -> Int? fails E,
) {
  spec last = columns.size - 1

  require positions.size <= 1 << 48
  require last >= 0, is_trellis(columns, positions, candidate_cost, transition_cost)
  require every cell in columns[last] { cell is none }
  require last == 0 or any cell in columns[last - 1] { cell is not none }

  claim rules.is_first_unreachable(positions, last, transition_cost)

  if last > 0 and columns[last - 1].find_where(cell => cell is not none) is some(place) {
    walk_is_real(positions, columns, last, place, candidate_cost, transition_cost)
  }

  prove every choices: List<Candidate> {
    if choices.size == last + 1 { not rules.is_allowed(positions, choices, transition_cost) }
  } by {
    nothing_is_cheaper(positions, columns, choices, candidate_cost, transition_cost)
  }
}

pub spec fn is_cheapest_end(end: Cell, cells: [Cell?]) -> Bool {
  if cells.size == 0 {
    end.total == 0 and end.parent == 0
  } else {
    is_cheapest(end, cells, cells.size, _ => 0, 0)
  }
}

// Where the cheapest path to this column ends.
pub spec fn place_of_cheapest(cells: [Cell?]) -> Int {
  opaque

  claim 0 <= result <= cells.size

  range_list(0, cells.size).find_where(place => ends_cheapest(cells, place)) else 0
}

spec fn ends_cheapest(cells: [Cell?], place: Int) -> Bool {
  cells.get(place) is some(some(end)) and every other, entry in cells {
    if entry is some(cell) {
      end.total < cell.total or (end.total == cell.total and place <= other)
    }
  }
}

pub proof fn end_is_unique(end: Cell, cells: [Cell?]) {
  require cells.size > 0, is_cheapest_end(end, cells)

  claim end.parent == place_of_cheapest(cells)

  prove ends_cheapest(cells, range_list(0, cells.size)[end.parent])
}

// The choices and the cost are those of the path to the first of the cheapest last cells.
pub spec fn is_answer<Candidate>(
  choices: [Candidate],
  cost: i128,
  positions: [List<Candidate>],
  columns: [Column],
) -> Bool {
  if columns.size == 0 { return choices.size == 0 and cost == 0 }

  last = columns[columns.size - 1]
  any place in 0..last.size {
    is_cheapest_end(Cell { total: cost, parent: place }, last)
      and identical(choices, walk_back(positions, columns, columns.size, place))
  }
}

// The rule for ties leaves only one way to fill in a trellis.
pub proof fn trellis_is_unique<Candidate, E>(
  positions: [List<Candidate>],
  a: [Column],
  b: [Column],
  count: Int,
  candidate_cost: fn(Candidate) -> Int fails E,
  transition_cost: fn(Candidate, Candidate) -> Int? fails E,
) {
  require is_trellis(a, positions, candidate_cost, transition_cost),
    is_trellis(b, positions, candidate_cost, transition_cost)
  require 0 <= count <= a.size, count <= b.size

  claim every at in 0..count { a[at] == b[at] }

  if count > 0 {
    trellis_is_unique(positions, a, b, count - 1, candidate_cost, transition_cost)
  }
}

// The choices and the cost are the answer of whichever columns are right for these positions.
pub spec fn is_the_answer<Candidate, E>(
  choices: [Candidate],
  cost: i128,
  positions: [List<Candidate>],
  candidate_cost: fn(Candidate) -> Int fails E,
  transition_cost: fn(Candidate, Candidate) -> Int? fails E,
) -> Bool {
  every columns: List<Column> {
    if columns.size == positions.size
        and is_trellis(columns, positions, candidate_cost, transition_cost) {
      is_answer(choices, cost, positions, columns)
    }
  }
}

// The answer that's read from a whole trellis is allowed, costs what it says, and can't be beaten.
pub proof fn answer_is_best<Candidate, E>(
  choices: [Candidate],
  cost: i128,
  positions: [List<Candidate>],
  columns: [Column],
  candidate_cost: fn(Candidate) -> Int fails E,
  transition_cost: fn(Candidate, Candidate) -> Int? fails E,
) {
  require columns.size == positions.size, is_answer(choices, cost, positions, columns)
  require is_trellis(columns, positions, candidate_cost, transition_cost)

  claim choices.size == positions.size and rules.is_allowed(positions, choices, transition_cost)
  claim cost == rules.cost_of(choices, candidate_cost, transition_cost)
  claim every other: List<Candidate> {
    if other.size == positions.size and rules.is_allowed(positions, other, transition_cost) {
      cost <= rules.cost_of(other, candidate_cost, transition_cost)
    }
  } by {
    if other.size > 0 {
      nothing_is_cheaper(positions, columns, other, candidate_cost, transition_cost)
    }
  }

  claim is_the_answer(choices, cost, positions, candidate_cost, transition_cost)

  prove every other: List<Column> {
    if other.size == columns.size
        and is_trellis(other, positions, candidate_cost, transition_cost) {
      other == columns
    }
  } by {
    trellis_is_unique(positions, other, columns, columns.size, candidate_cost, transition_cost)
  }

  if columns.size > 0 {
    last = columns[columns.size - 1]
    if range_list(0, last.size)
          .first_where(end => is_cheapest_end(Cell { total: cost, parent: end }, last))
        is some(place) {
      walk_is_real(positions, columns, columns.size, place, candidate_cost, transition_cost)
    }
  }
}

// After one more position, each path is an earlier one and a new choice.
pub proof fn walks_grow<Candidate>(
  positions: [List<Candidate>],
  columns: [Column],
  candidates: [Candidate],
  cells: [Cell?],
) {
  require positions.size == columns.size, candidates.size == cells.size

  claim every place, entry in cells {
    if entry is some(cell) {
      identical(
        walk_back(positions + [candidates], columns + [cells], columns.size + 1, place),
        walk_back(positions, columns, columns.size, cell.parent) + [candidates[place]],
      )
    }
  }
}

// A cell in the last column is the end of an allowed sequence.
pub proof fn last_is_reached<Candidate, E>(
  positions: [List<Candidate>],
  columns: [Column],
  candidate_cost: fn(Candidate) -> Int fails E,
  transition_cost: fn(Candidate, Candidate) -> Int? fails E,
) {
  spec count = columns.size

  require 1 <= count <= 1 << 48, count == positions.size
  require is_trellis(columns, positions, candidate_cost, transition_cost)
  require any cell in columns[count - 1] { cell is not none }

  claim rules.has_allowed(positions, transition_cost)

  if columns[count - 1].find_where(cell => cell is not none) is some(place) {
    walk_is_real(positions, columns, count, place, candidate_cost, transition_cost)
  }
}

// The cells are right for these candidates, as the position after those that have columns.
pub spec fn is_next_column<Candidate, E>(
  cells: [Cell?],
  columns: [Column],
  positions: [List<Candidate>],
  candidates: [Candidate],
  candidate_cost: fn(Candidate) -> Int fails E,
  transition_cost: fn(Candidate, Candidate) -> Int? fails E,
) -> Bool {
  last = columns.size - 1
  if last < 0 {
    return is_column(cells, [], [], candidates, candidate_cost, transition_cost)
  }

  last < positions.size
    and positions[last].size > 0
    and is_column(
      cells,
      positions[last],
      columns[last],
      candidates,
      candidate_cost,
      transition_cost,
    )
}

pub proof fn trellis_grows<Candidate, E>(
  positions: [List<Candidate>],
  columns: [Column],
  candidates: [Candidate],
  cells: [Cell?],
  candidate_cost: fn(Candidate) -> Int fails E,
  transition_cost: fn(Candidate, Candidate) -> Int? fails E,
) {
  require positions.size == columns.size
  require is_trellis(columns, positions, candidate_cost, transition_cost)
  require is_next_column(cells, columns, positions, candidates, candidate_cost, transition_cost)

  claim is_trellis(columns + [cells], positions + [candidates], candidate_cost, transition_cost)
}
