// Why a choice that's made early is the same without a position that can then be dropped.

part of window

// This is `earlier` with its columns worked out again for the pick, before anything has left it.
spec fn Window.is_redone_window<Candidate: Owned, E>(
  self,
  earlier: Window<Candidate>,
  picked: Int,
  place: Int,
  candidate_cost: fn(Candidate) -> Int fails E,
  transition_cost: fn(Candidate, Candidate) -> Int? fails E,
) -> Bool {
  any columns: List<Column> {
    earlier.are_redone_columns(columns, picked, place, candidate_cost, transition_cost)
      and @has_columns(earlier, columns)
  }
}

// This is `earlier` after it has kept only `place` at the pending position `picked`, and given up
// these choices.
pub spec fn Window.has_kept<Candidate: Owned, E>(
  self,
  earlier: Window<Candidate>,
  picked: Int,
  place: Int,
  choices: [Candidate],
  candidate_cost: fn(Candidate) -> Int fails E,
  transition_cost: fn(Candidate, Candidate) -> Int? fails E,
) -> Bool {
  0 <= picked < earlier.size() - @size() and any redone: Window<Candidate> {
    redone.is_redone_window(earlier, picked, place, candidate_cost, transition_cost)
      and @gave_up_agreed_as(redone, choices)
  }
}

// Keeping only that place would leave no path.
pub spec fn Window.cannot_keep<Candidate: Owned, E>(
  self,
  picked: Int,
  place: Int,
  candidate_cost: fn(Candidate) -> Int fails E,
  transition_cost: fn(Candidate, Candidate) -> Int? fails E,
) -> Bool {
  any columns: List<Column> {
    @dies_out(columns, picked, place, candidate_cost, transition_cost)
  }
}

spec fn Window.dies_out<Candidate: Owned, E>(
  self,
  columns: [Column],
  picked: Int,
  place: Int,
  candidate_cost: fn(Candidate) -> Int fails E,
  transition_cost: fn(Candidate, Candidate) -> Int? fails E,
) -> Bool {
  columns.size == @size() + 1
    and @are_redone_columns(columns, picked, place, candidate_cost, transition_cost)
    and every cell in columns[@size()] { cell is none }
}

// The place that the cheapest path to `level` picks at the level `from`.
pub spec fn Window.guessed_place(self, from: Int, level: Int) -> Int {
  place_in(@pending.items(), from, level, trellis.place_of_cheapest(@layer(level).cells))
}

// For how many layers before `level` the cheapest path has picked the same place at the level
// `from`.
pub spec fn Window.steady_for(self, from: Int, level: Int) -> Int {
  claim result >= 0

  if level <= from or level <= 0 or @guessed_place(from, level) != @guessed_place(from, level - 1) {
    return 0
  }

  @steady_for(from, level - 1) + 1
}

pub proof fn same_guesses<Candidate: Owned>(
  longer: Window<Candidate>,
  shorter: Window<Candidate>,
  from: Int,
  level: Int,
) {
  require longer.extends(shorter), 0 <= level <= shorter.size()

  claim longer.guessed_place(from, level) == shorter.guessed_place(from, level)
  claim longer.steady_for(from, level) == shorter.steady_for(from, level)

  same_layers(longer, shorter)
  same_places(longer.pending.items(), shorter.pending.items(), from, level)
  if level > 0 { same_guesses(longer, shorter, from, level - 1) }
}

proof fn same_layers<Candidate: Owned>(longer: Window<Candidate>, shorter: Window<Candidate>) {
  require longer.extends(shorter)

  claim every at in 0..shorter.size() {
    longer.pending[at].cells == shorter.pending[at].cells
      and identical(longer.pending[at].candidates, shorter.pending[at].candidates)
  }
}

// A later position makes no difference to the columns that are worked out before it.
proof fn same_redo<Candidate: Owned, E>(
  longer: Window<Candidate>,
  shorter: Window<Candidate>,
  a: [Column],
  b: [Column],
  picked: Int,
  place: Int,
  upto: Int,
  candidate_cost: fn(Candidate) -> Int fails E,
  transition_cost: fn(Candidate, Candidate) -> Int? fails E,
) {
  require longer.extends(shorter), 0 <= upto < a.size, upto < b.size
  require longer.are_redone_columns(a, picked, place, candidate_cost, transition_cost)
  require shorter.are_redone_columns(b, picked, place, candidate_cost, transition_cost)

  claim every level in 0..=upto { a[level] == b[level] }

  if upto > 0 {
    same_redo(longer, shorter, a, b, picked, place, upto - 1, candidate_cost, transition_cost)
    prove longer.is_redone_column(
      upto,
      a[upto],
      a[upto - 1],
      upto == picked + 1,
      place,
      candidate_cost,
      transition_cost,
    )
    prove longer.is_redone_column(
      upto,
      b[upto],
      a[upto - 1],
      upto == picked + 1,
      place,
      candidate_cost,
      transition_cost,
    )
  }
}

proof fn redo_extends<Candidate: Owned, E>(
  a: Window<Candidate>,
  longer: Window<Candidate>,
  b: Window<Candidate>,
  shorter: Window<Candidate>,
  picked: Int,
  place: Int,
  candidate_cost: fn(Candidate) -> Int fails E,
  transition_cost: fn(Candidate, Candidate) -> Int? fails E,
) {
  require longer.extends(shorter)
  require a.is_redone_window(longer, picked, place, candidate_cost, transition_cost)
  require b.is_redone_window(shorter, picked, place, candidate_cost, transition_cost)

  claim a.extends(b)

  prove every more: List<Column> {
    if longer.are_redone_columns(more, picked, place, candidate_cost, transition_cost)
        and a.has_columns(longer, more) {
      a.extends(b)
    }
  } by {
    prove every fewer: List<Column> {
      if shorter.are_redone_columns(fewer, picked, place, candidate_cost, transition_cost)
          and b.has_columns(shorter, fewer) {
        a.extends(b)
      }
    } by {
      same_redo(
        longer,
        shorter,
        more,
        fewer,
        picked,
        place,
        shorter.size(),
        candidate_cost,
        transition_cost,
      )
    }
  }
}

// A path through the pick that reaches the newest position reaches the one before it too.
pub proof fn shorter_can_keep<Candidate: Owned, E>(
  rest: Window<Candidate>,
  longer: Window<Candidate>,
  shorter: Window<Candidate>,
  picked: Int,
  place: Int,
  choices: [Candidate],
  candidate_cost: fn(Candidate) -> Int fails E,
  transition_cost: fn(Candidate, Candidate) -> Int? fails E,
) {
  require longer.extends(shorter), rest.size() > 0
  require rest.has_kept(longer, picked, place, choices, candidate_cost, transition_cost)

  claim not shorter.cannot_keep(picked, place, candidate_cost, transition_cost)

  prove every fewer: List<Column> {
    if shorter.dies_out(fewer, picked, place, candidate_cost, transition_cost) { false }
  } by {
    prove every redone: Window<Candidate> {
      if redone.is_redone_window(longer, picked, place, candidate_cost, transition_cost) { false }
    } by {
      prove every more: List<Column> {
        if longer.are_redone_columns(more, picked, place, candidate_cost, transition_cost)
            and redone.has_columns(longer, more) {
          false
        }
      } by {
        same_redo(
          longer,
          shorter,
          more,
          fewer,
          picked,
          place,
          shorter.size(),
          candidate_cost,
          transition_cost,
        )
      }
    }
  }
}

// The marked paths to `level` all pick this place at the level `from`.
spec fn Window.marks_pass(self, from: Int, level: Int, passed: Int) -> Bool {
  every place, mark in @layer(level).survives {
    if mark { place_in(@pending.items(), from, level, place) == passed }
  }
}

// That's so just when the place is agreed.
proof fn agreed_is_passed<Candidate: Owned>(
  window: Window<Candidate>,
  from: Int,
  level: Int,
  place: Size,
) {
  require 1 <= from <= level <= window.size()

  claim (window.layer(from).agreed == place) == window.marks_pass(from, level, place)

  if level > from {
    agreed_is_passed(window, from, level - 1, place)
    prove window.layer(level).fits_marks_of(window.layer(level - 1))
  } else {
    some_path_survives(window, level)
  }
}

proof fn agreement_extends<Candidate: Owned>(
  longer: Window<Candidate>,
  shorter: Window<Candidate>,
  level: Int,
  place: Size,
) {
  require longer.extends(shorter),
    1 <= level <= shorter.size(),
    shorter.layer(level).agreed == place

  claim longer.layer(level).agreed == place

  agreed_is_passed(shorter, level, shorter.size(), place)
  same_layers(longer, shorter)
  same_places(longer.pending.items(), shorter.pending.items(), level, shorter.size())
  prove longer.marks_pass(level, shorter.size(), place)
}

// The positions that have left make no difference to the rest of a path.
proof fn places_shift<Candidate: Owned>(
  rest: Window<Candidate>,
  whole: Window<Candidate>,
  level: Int,
) {
  spec taken = whole.size() - rest.size()

  require rest.gave_up_some_agreed(whole), 0 <= level <= rest.size()

  claim every place: Size {
    place_in(rest.pending.items(), 0, level, place)
      == place_in(whole.pending.items(), taken, taken + level, place)
  }

  prove identical(rest.layer(level), whole.layer(taken + level))
  if level > 0 { places_shift(rest, whole, level - 1) }
}

proof fn droppable_is_agreed<Candidate: Owned>(
  rest: Window<Candidate>,
  longer: Window<Candidate>,
  shorter: Window<Candidate>,
  place: Size,
) {
  spec taken = longer.size() - rest.size()

  require longer.extends(shorter), rest.gave_up_some_agreed(longer), taken > 0
  require rest.can_drop(1), rest.emitted_place() == place

  claim shorter.layer(taken).agreed == place

  places_shift(rest, longer, rest.size() - 1)
  same_layers(longer, shorter)
  same_places(longer.pending.items(), shorter.pending.items(), taken, shorter.size())
  agreed_is_passed(shorter, taken, shorter.size(), place)
}

// The same choices leave both windows.
proof fn rest_extends<Candidate: Owned>(
  a: Window<Candidate>,
  longer: Window<Candidate>,
  choices: [Candidate],
  b: Window<Candidate>,
  shorter: Window<Candidate>,
  expected: [Candidate],
) {
  require longer.extends(shorter),
    a.gave_up_agreed_as(longer, choices),
    b.gave_up_agreed_as(shorter, expected)
  require a.size() < longer.size(), a.can_drop(1)

  claim a.extends(b) and identical(choices, expected)

  taken = longer.size() - a.size()
  prove identical(a.layer(0), longer.layer(taken))
  prove a.emitted_place() is not none
  place = a.emitted_place() else 0
  droppable_is_agreed(a, longer, shorter, place)
  agreement_goes_back(shorter, taken, place)
  if taken < shorter.size() and shorter.layer(taken + 1).agreed is some(next) {
    agreement_extends(longer, shorter, taken + 1, next)
  }

  prove shorter.size() - b.size() == taken
  prove identical(b.layer(0), shorter.layer(taken))
  prove longer.layer(taken).survives == shorter.layer(taken).survives
  same_layers(longer, shorter)
  same_walks(longer.pending.items(), shorter.pending.items(), taken)
}

pub proof fn kept_extends<Candidate: Owned, E>(
  a: Window<Candidate>,
  longer: Window<Candidate>,
  choices: [Candidate],
  b: Window<Candidate>,
  shorter: Window<Candidate>,
  expected: [Candidate],
  picked: Int,
  place: Int,
  candidate_cost: fn(Candidate) -> Int fails E,
  transition_cost: fn(Candidate, Candidate) -> Int? fails E,
) {
  spec are_alike = a.extends(b) and identical(choices, expected)

  require longer.extends(shorter), a.can_drop(1)
  require a.has_kept(longer, picked, place, choices, candidate_cost, transition_cost)
  require b.has_kept(shorter, picked, place, expected, candidate_cost, transition_cost)

  claim are_alike

  prove every more: Window<Candidate> {
    if more.is_redone_window(longer, picked, place, candidate_cost, transition_cost)
        and a.gave_up_agreed_as(more, choices) {
      are_alike
    }
  } by {
    prove every fewer: Window<Candidate> {
      if fewer.is_redone_window(shorter, picked, place, candidate_cost, transition_cost)
          and b.gave_up_agreed_as(fewer, expected) {
        are_alike
      }
    } by {
      redo_extends(more, longer, fewer, shorter, picked, place, candidate_cost, transition_cost)
      rest_extends(a, more, choices, b, fewer, expected)
    }
  }
}

pub proof fn can_drop_one_more<Candidate: Owned>(
  longer: Window<Candidate>,
  more: Int,
  shorter: Window<Candidate>,
  fewer: Int,
) {
  require longer.extends(shorter), longer.can_drop(1)
  require longer.can_drop_just(more), shorter.can_drop_just(fewer)

  claim more == fewer + 1

  same_agreement_at(longer, shorter, longer.size() - more)
  same_agreement_at(longer, shorter, shorter.size() - fewer)
}
