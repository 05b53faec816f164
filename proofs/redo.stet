// What a window holds after its columns are worked out again, for fewer sequences.

part of window

// No total is too large, if the newest position is the last of `count`.
pub spec fn Window.has_room(self, count: Int) -> Bool {
  @size() <= count and every level in 0..=@size() {
    trellis.has_room(@layer(level).cells, count - @size() + level)
  }
}

// The cells are right for this layer's candidates, given the column before it.
pub spec fn Window.is_column<Candidate: Owned, E>(
  self,
  level: Int,
  cells: [Cell?],
  previous: [Cell?],
  candidate_cost: fn(Candidate) -> Int fails E,
  transition_cost: fn(Candidate, Candidate) -> Int? fails E,
) -> Bool {
  trellis.is_column(
    cells,
    @layer(level - 1).candidates,
    previous,
    @layer(level).candidates,
    candidate_cost,
    transition_cost,
  )
}

// Each pending column is right, given the one before it.
pub spec fn Window.is_trellis<Candidate: Owned, E>(
  self,
  candidate_cost: fn(Candidate) -> Int fails E,
  transition_cost: fn(Candidate, Candidate) -> Int? fails E,
) -> Bool {
  every level in 1..=@size() {
    @is_column(level, @layer(level).cells, @layer(level - 1).cells, candidate_cost, transition_cost)
  }
}

pub spec fn Window.can_redo<Candidate: Owned, E>(
  self,
  candidate_cost: fn(Candidate) -> Int fails E,
  transition_cost: fn(Candidate, Candidate) -> Int? fails E,
) -> Bool {
  @has_room(longest_stream) and @is_trellis(candidate_cost, transition_cost)
}

// Each cell is right, given the column before it, but only `kept` may have one if `is_picked`.
pub spec fn Window.is_redone_column<Candidate: Owned, E>(
  self,
  level: Int,
  cells: [Cell?],
  previous: [Cell?],
  is_picked: Bool,
  kept: Int,
  candidate_cost: fn(Candidate) -> Int fails E,
  transition_cost: fn(Candidate, Candidate) -> Int? fails E,
) -> Bool {
  cells.size == @layer(level).candidates.size
    and previous.size == @layer(level - 1).candidates.size
    and every place in 0..cells.size {
      if is_picked and place != kept {
        cells[place] is none
      } else {
        trellis.is_cell(
          cells[place],
          @layer(level - 1).candidates,
          previous,
          @layer(level).candidates[place],
          candidate_cost,
          transition_cost,
        )
      }
    }
}

// These are the first layers' columns, for the sequences that keep the emitted choices and pick
// `kept` at the pending position `picked`.
pub spec fn Window.are_redone_columns<Candidate: Owned, E>(
  self,
  columns: [Column],
  picked: Int,
  kept: Int,
  candidate_cost: fn(Candidate) -> Int fails E,
  transition_cost: fn(Candidate, Candidate) -> Int? fails E,
) -> Bool {
  1 <= columns.size <= @size() + 1
    and columns[0].size == @decided.cells.size
    and (every place, entry in columns[0] {
      if @decided.agreed == place { entry == @decided.cells[place] } else { entry is none }
    })
    and every level in 1..columns.size {
      @is_redone_column(
        level,
        columns[level],
        columns[level - 1],
        level == picked + 1,
        kept,
        candidate_cost,
        transition_cost,
      )
    }
}

// Each of these cells has one in `wider` that's no dearer.
pub spec fn is_within(cells: [Cell?], wider: [Cell?]) -> Bool {
  cells.size == wider.size and every place, entry in cells {
    if entry is some(cell) { wider[place] is some(other) and other.total <= cell.total }
  }
}

// Ruling out paths makes nothing reachable or cheaper, and leaves the surviving paths that it
// doesn't rule out.
proof fn redo_narrows<Candidate: Owned, E>(
  window: Window<Candidate>,
  columns: [Column],
  picked: Int,
  kept: Int,
  upto: Int,
  candidate_cost: fn(Candidate) -> Int fails E,
  transition_cost: fn(Candidate, Candidate) -> Int? fails E,
) {
  require 0 <= upto < columns.size, 0 <= picked, window.is_trellis(candidate_cost, transition_cost)
  require window.are_redone_columns(columns, picked, kept, candidate_cost, transition_cost)

  claim every level in 0..=upto { is_within(columns[level], window.layer(level).cells) }
  claim every level in 0..=upto {
    every place in 0..columns[level].size {
      if window.survives(level, place)
          and (level <= picked or (level == picked + 1 and place == kept)) {
        columns[level][place] == window.layer(level).cells[place]
      }
    }
  }

  claim if upto > picked and window.survives(picked + 1, kept) {
    any place in 0..columns[upto].size {
      window.survives(upto, place) and columns[upto][place] is not none
    }
  }

  if upto > 0 {
    redo_narrows(window, columns, picked, kept, upto - 1, candidate_cost, transition_cost)
    prove every parent in 0..columns[upto - 1].size {
      if upto > picked + 1
          and window.survives(upto - 1, parent)
          and columns[upto - 1][parent] is not none {
        any place in 0..columns[upto].size {
          window.survives(upto, place) and columns[upto][place] is not none
        }
      }
    } by {
      prove any place in 0..columns[upto].size { window.layer(upto).leads_from(parent, place) }
    }
  }
}

spec fn Window.can_set(self, columns: [Column]) -> Bool {
  columns.size == @size() + 1
    and @size() > 0
    and (any cell in columns[@size()] { cell is not none })
    and (every place, cell in columns[0] { cell is none or @decided.agreed == place })
    and (every level, cells in columns { cells.size == @layer(level).candidates.size })
    and every level in 1..columns.size { trellis.is_linked(columns[level], columns[level - 1]) }
}

// This is `earlier` with these columns for its pending positions.
pub spec fn Window.has_columns(self, earlier: Window<Candidate>, columns: [Column]) -> Bool {
  @size() == earlier.size()
    and columns.size == @size() + 1
    and identical(@decided, earlier.decided)
    and every level in 1..=@size() {
      identical(@layer(level).candidates, earlier.layer(level).candidates)
        and @layer(level).cells == columns[level]
    }
}

// Each cell is the cost of some way to its candidate from the column before, if not the cheapest.
pub spec fn Window.is_joined<Candidate: Owned, E>(
  self,
  candidate_cost: fn(Candidate) -> Int fails E,
  transition_cost: fn(Candidate, Candidate) -> Int? fails E,
) -> Bool {
  every level in 1..=@size() {
    every place, entry in @layer(level).cells {
      if @survives(level, place) and entry is some(cell) {
        before = @layer(level - 1)
        candidate = @layer(level).candidates[place]
        if before.cells.size == 0 {
          cell.total == rules.price(candidate, candidate_cost)
        } else {
          before.cells.get(cell.parent) is some(some(parent))
            and rules.step(before.candidates[cell.parent], candidate, transition_cost) is some(step)
            and cell.total == parent.total + step + rules.price(candidate, candidate_cost)
        }
      }
    }
  }
}

// This has the positions of `earlier`, and reaches no candidate that it didn't.
pub spec fn Window.is_within(self, earlier: Window<Candidate>) -> Bool {
  @size() == earlier.size()
    and identical(@decided, earlier.decided)
    and every level in 0..=@size() {
      identical(@layer(level).candidates, earlier.layer(level).candidates)
        and is_within(@layer(level).cells, earlier.layer(level).cells)
    }
}

// This is `earlier` after some of its paths were ruled out, and it then gave up these choices.
pub spec fn Window.is_ruled_out<Candidate: Owned, E>(
  self,
  earlier: Window<Candidate>,
  candidate_cost: fn(Candidate) -> Int fails E,
  transition_cost: fn(Candidate, Candidate) -> Int? fails E,
  choices: [Candidate],
) -> Bool {
  any redone: Window<Candidate> {
    redone.is_within(earlier)
      and redone.is_joined(candidate_cost, transition_cost)
      and @gave_up_agreed_as(redone, choices)
  }
}

// This is `earlier` after these choices were made early, up to the pending position `at` at least.
pub spec fn Window.is_narrowed<Candidate: Owned, E>(
  self,
  earlier: Window<Candidate>,
  at: Int,
  choices: [Candidate],
  candidate_cost: fn(Candidate) -> Int fails E,
  transition_cost: fn(Candidate, Candidate) -> Int? fails E,
) -> Bool {
  choices.size > at
    and choices.size + @size() == earlier.size()
    and (@size() == 0 or @paths_disagree())
    and @is_trellis(candidate_cost, transition_cost)
    and (every count: Size {
      if earlier.has_room(count) { @has_room(count) }
    })
    and (every level in 0..=@size() {
      identical(@layer(level).candidates, earlier.layer(choices.size + level).candidates)
    })
    and @is_ruled_out(earlier, candidate_cost, transition_cost, choices)
}

// The cheapest surviving path starts with these choices.
pub spec fn Window.guess_starts_with(self, choices: [Candidate]) -> Bool {
  any place in 0..@newest().cells.size {
    @newest().cells[place] is some(cell)
      and trellis.is_cheapest_end(Cell { total: cell.total, parent: place }, @newest().cells)
      and choices.size <= @path(place).size
      and identical(choices, @path(place)[..choices.size])
  }
}

// If one layer has a single mark, so has each before it.
proof fn agreement_goes_back<Candidate: Owned>(window: Window<Candidate>, level: Int, agreed: Int) {
  require 1 <= level <= window.size()
  require every place, mark in window.layer(level).survives {
    if mark { place == agreed }
  }

  claim every earlier in 1..=level { window.layer(earlier).agreed is not none }

  some_path_survives(window, level)
  if level > 1 and window.layer(level).cells.get(agreed) is some(some(cell)) {
    agreement_goes_back(window, level - 1, cell.parent)
  }
}

proof fn some_path_survives<Candidate: Owned>(window: Window<Candidate>, level: Int) {
  require 1 <= level <= window.size()

  claim any place in 0..window.layer(level).survives.size { window.layer(level).survives[place] }

  decreases window.size() - level

  if level < window.size() { some_path_survives(window, level + 1) }
}

// The path to an agreed candidate begins with the agreed one of each layer before it.
proof fn agreed_walks<Candidate: Owned>(
  window: Window<Candidate>,
  upto: Int,
  level: Int,
  agreed: Size,
) {
  require 1 <= level <= upto <= window.size(), window.layer(level).agreed == agreed

  claim every place, mark in window.layer(upto).survives {
    if mark {
      window.path_at(upto, place).size == upto
        and identical(window.path_at(upto, place)[..level], window.path_at(level, agreed))
    }
  }

  walk_size(window.pending.items(), upto)
  if upto > level { agreed_walks(window, upto - 1, level, agreed) }
}

// A surviving path is the same in a window that has kept its cells.
proof fn kept_walk<Candidate: Owned>(
  a: Window<Candidate>,
  b: Window<Candidate>,
  upto: Int,
  place: Int,
) {
  require 1 <= upto <= a.size(), a.size() == b.size(), a.survives(upto, place)
  require every level in 1..=upto {
    identical(a.layer(level).candidates, b.layer(level).candidates)
  }

  require a.layer(upto).cells[place] == b.layer(upto).cells[place]
  require every level in 1..upto {
    every other in 0..a.layer(level).cells.size {
      if a.survives(level, other) { a.layer(level).cells[other] == b.layer(level).cells[other] }
    }
  }

  claim identical(a.path_at(upto, place), b.path_at(upto, place))

  if upto > 1 and a.layer(upto).cells[place] is some(cell) {
    kept_walk(a, b, upto - 1, cell.parent)
  }
}

proof fn redo_has_room<Candidate: Owned>(
  window: Window<Candidate>,
  columns: [Column],
  count: Int,
  upto: Int,
) {
  require window.has_room(count), window.can_set(columns), 0 <= upto < columns.size
  require every place, entry in columns[0] { entry is none or entry == window.decided.cells[place] }

  claim every level in 0..=upto {
    trellis.has_room(columns[level], count - window.size() + level)
  }

  if upto > 0 { redo_has_room(window, columns, count, upto - 1) }
}

// The columns after the pick's were worked out as a push does.
proof fn rest_is_trellis<Candidate: Owned, E>(
  rest: Window<Candidate>,
  redone: Window<Candidate>,
  earlier: Window<Candidate>,
  columns: [Column],
  picked: Int,
  place: Size,
  candidate_cost: fn(Candidate) -> Int fails E,
  transition_cost: fn(Candidate, Candidate) -> Int? fails E,
) {
  spec taken = redone.size() - rest.size()

  require earlier.are_redone_columns(columns, picked, place, candidate_cost, transition_cost)
  require redone.has_columns(earlier, columns),
    rest.gave_up_some_agreed(redone),
    0 <= picked < taken

  claim rest.is_trellis(candidate_cost, transition_cost)
}

// Once the columns are replaced, everything up to the pick is agreed.
proof fn redo_is_taken<Candidate: Owned, E>(
  rest: Window<Candidate>,
  redone: Window<Candidate>,
  earlier: Window<Candidate>,
  columns: [Column],
  picked: Int,
  place: Size,
  candidate_cost: fn(Candidate) -> Int fails E,
  transition_cost: fn(Candidate, Candidate) -> Int? fails E,
) {
  spec choices = rest.taken_from(redone)

  require 0 <= picked < earlier.size(), earlier.is_trellis(candidate_cost, transition_cost)
  require earlier.are_redone_columns(columns, picked, place, candidate_cost, transition_cost)
  require earlier.can_set(columns), redone.has_columns(earlier, columns)
  require rest.gave_up_all_agreed(redone), rest.size() == 0 or rest.paths_disagree()

  claim rest.is_narrowed(earlier, picked, choices, candidate_cost, transition_cost)
  claim identical(choices[picked], earlier.layer(picked + 1).candidates[place])
  claim if earlier.survives(picked + 1, place) {
    identical(choices[..picked + 1], earlier.path_at(picked + 1, place))
  }

  taken = earlier.size() - rest.size()
  redo_narrows(earlier, columns, picked, place, earlier.size(), candidate_cost, transition_cost)
  agreement_goes_back(redone, picked + 1, place)
  prove taken > picked
  prove redone.layer(picked + 1).agreed == place
  agreed_walks(redone, taken, picked + 1, place)
  prove choices.size == taken
    and identical(choices[..picked + 1], redone.path_at(picked + 1, place))
  if earlier.survives(picked + 1, place) { kept_walk(earlier, redone, picked + 1, place) }
  prove redone.is_within(earlier)
  prove redone.is_joined(candidate_cost, transition_cost)
  rest_is_trellis(rest, redone, earlier, columns, picked, place, candidate_cost, transition_cost)
  prove every count: Size {
    if earlier.has_room(count) { rest.has_room(count) }
  } by {
    redo_has_room(earlier, columns, count, earlier.size())
  }
}
