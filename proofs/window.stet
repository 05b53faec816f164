// Why the choices that leave a window are on every surviving path.

part of window

// The pending choices of the path that ends at this place of the newest position.
pub spec fn Window.path(self, place: Int) -> [Candidate] {
  walk_back(@pending.items(), @pending.size, place)
}

// The cells are for these candidates, and each goes on from a reachable one in the newest layer.
pub spec fn Window.can_add(self, candidates: [Candidate], cells: [Cell?]) -> Bool {
  newest = @newest().cells
  cells.size == candidates.size
    and (any cell in cells { cell is not none })
    and every entry in cells {
      if newest.size > 0 and entry is some(cell) {
        cell.parent < newest.size and newest[cell.parent] is not none
      }
    }
}

// This is `earlier` after these choices have left it, and every surviving path began with them.
pub spec fn Window.continues(self, earlier: Window<Candidate>, choices: [Candidate]) -> Bool {
  identical(@newest(), earlier.newest()) and every place, cell in earlier.newest().cells {
    if cell is not none { identical(choices + @path(place), earlier.path(place)) }
  }
}

spec fn walk_back<Candidate: Owned>(
  layers: [Layer<Candidate>],
  count: Int,
  place: Int,
) -> [Candidate] {
  if count <= 0 or count > layers.size { return [] }
  layer = layers[count - 1]
  if not (0 <= place < layer.candidates.size and place < layer.cells.size) { return [] }
  cell = layer.cells[place] else return []
  walk_back(layers, count - 1, cell.parent) + [layer.candidates[place]]
}

// The place that the path to this place of `level` picks at the level `from`.
spec fn place_in<Candidate: Owned>(
  layers: [Layer<Candidate>],
  from: Int,
  level: Int,
  place: Int,
) -> Int {
  if level <= from or level <= 0 or level > layers.size { return place }
  cell = (layers[level - 1].cells.get(place) else none) else return place
  place_in(layers, from, level - 1, cell.parent)
}

// Two of the surviving paths pick different candidates at the oldest pending position.
pub spec fn Window.paths_disagree(self) -> Bool {
  cells = @newest().cells
  any a in 0..cells.size {
    any b in 0..cells.size {
      cells[a] is not none
        and cells[b] is not none
        and place_in(@pending.items(), 1, @size(), a) != place_in(@pending.items(), 1, @size(), b)
    }
  }
}

// The first layer's marks are exactly where the marked paths start.
proof fn first_marks_are_starts<Candidate: Owned>(layers: [Layer<Candidate>], count: Int) {
  require 1 <= count <= layers.size, is_marked(layers)

  claim every place, mark in layers[count - 1].survives {
    if mark {
      layers[0].survives.get(place_in(layers, 1, count, place)) == true
    }
  }

  claim every first, mark in layers[0].survives {
    if mark {
      any place in 0..layers[count - 1].survives.size {
        layers[count - 1].survives[place] and place_in(layers, 1, count, place) == first
      }
    }
  }

  if count > 1 { first_marks_are_starts(layers, count - 1) }
}

proof fn unagreed_paths_disagree<Candidate: Owned>(window: Window<Candidate>) {
  require window.size() == 0 or window.pending[0].agreed is none

  claim window.size() == 0 or window.paths_disagree()

  if window.size() > 0 {
    first_marks_are_starts(window.pending.items(), window.size())
    some_path_survives(window, 1)
  }
}

// The layers differ only in their marks.
spec fn has_same_paths<Candidate: Owned>(a: [Layer<Candidate>], b: [Layer<Candidate>]) -> Bool {
  a.size == b.size and every at in 0..a.size {
    identical(a[at].candidates, b[at].candidates) and a[at].cells == b[at].cells
  }
}

// Marks and later layers make no difference to a path.
proof fn same_walks<Candidate: Owned>(a: [Layer<Candidate>], b: [Layer<Candidate>], count: Int) {
  require 0 <= count <= a.size, count <= b.size, has_same_paths(a[..count], b[..count])

  claim every place: Size {
    identical(walk_back(a, count, place), walk_back(b, count, place))
  }

  if count > 0 { same_walks(a, b, count - 1) }
}

// If the oldest layer has only one mark, the path to any marked candidate starts there.
proof fn walks_start_at_mark<Candidate: Owned>(layers: [Layer<Candidate>], count: Int, only: Int) {
  require is_marked(layers), 1 <= count <= layers.size, 0 <= only < layers[0].survives.size
  require every other, mark in layers[0].survives {
    if mark { other == only }
  }

  claim every place, mark in layers[count - 1].survives {
    if mark {
      identical(
        walk_back(layers, count, place),
        [layers[0].candidates[only]] + walk_back(layers[1..], count - 1, place),
      )
    }
  }

  if count > 1 { walks_start_at_mark(layers, count - 1, only) }
}

// Level 0 is the decided position, and the pending ones follow it.
pub spec fn Window.layer(self, level: Int) -> Layer<Candidate> {
  if 1 <= level <= @pending.size { @pending[level - 1] } else { @decided }
}

// The place of the last choice that was emitted.
pub spec fn Window.emitted_place(self) -> Size? { @decided.agreed }

// Some surviving path picks this place in this layer.
pub spec fn Window.survives(self, level: Int, place: Int) -> Bool {
  0 <= place < @layer(level).survives.size and @layer(level).survives[place]
}

// The pending choices of the path that ends at this place of this layer.
pub spec fn Window.path_at(self, level: Int, place: Int) -> [Candidate] {
  walk_back(@pending.items(), level, place)
}

// Every surviving path goes on from the choice that was emitted for this layer, if there is one.
spec fn Layer.is_start_of(self, later: [Layer<Candidate>]) -> Bool {
  emitted = @agreed else return @cells.size == 0
  if not (@survives.size == @cells.size and trellis.has_cell(@cells, emitted)) { return false }

  if later.size == 0 {
    every place, cell in @cells { cell is none or place == emitted }
  } else {
    every place, entry in later[0].cells {
      if later[0].survives.get(place) == true and entry is some(cell) { cell.parent == emitted }
    }
  }
}

// This is `earlier` with one more position, and perhaps fewer marks.
pub spec fn Window.extends(self, earlier: Window<Candidate>) -> Bool {
  @size() == earlier.size() + 1
    and identical(@decided, earlier.decided)
    and every level in 0..=earlier.size() {
      identical(@layer(level).candidates, earlier.layer(level).candidates)
        and @layer(level).cells == earlier.layer(level).cells
    }
}

// This is `earlier` after some of its oldest positions, which were agreed, have left it.
pub spec fn Window.gave_up_some_agreed(self, earlier: Window<Candidate>) -> Bool {
  taken = earlier.size() - @size()
  taken >= 0
    and (every level in 0..=@size() { identical(@layer(level), earlier.layer(taken + level)) })
    and every level in 1..=taken { earlier.layer(level).agreed is not none }
}

// This is `earlier` after all that was agreed has left it.
pub spec fn Window.gave_up_all_agreed(self, earlier: Window<Candidate>) -> Bool {
  @gave_up_some_agreed(earlier) and (@size() == 0 or @layer(1).agreed is none)
}

// The choices for the positions that have left since `earlier`.
pub spec fn Window.taken_from(self, earlier: Window<Candidate>) -> [Candidate] {
  earlier.path_at(earlier.size() - @size(), @decided.agreed else 0)
}

// This is `earlier` after all that was agreed has left it, as these choices.
pub spec fn Window.gave_up_agreed_as(
  self,
  earlier: Window<Candidate>,
  choices: [Candidate],
) -> Bool {
  @gave_up_all_agreed(earlier) and identical(choices, @taken_from(earlier))
}

// This is `earlier` after it has gained a position, and then given up these choices.
pub spec fn Window.is_pushed(self, earlier: Window<Candidate>, choices: [Candidate]) -> Bool {
  any longer: Window<Candidate> {
    longer.extends(earlier) and @gave_up_agreed_as(longer, choices)
  }
}

proof fn walk_size<Candidate: Owned>(layers: [Layer<Candidate>], count: Int) {
  require is_marked(layers), 1 <= count <= layers.size

  claim every place, mark in layers[count - 1].survives {
    if mark { walk_back(layers, count, place).size == count }
  }

  if count > 1 { walk_size(layers, count - 1) }
}

// The path to an agreed candidate goes on from the agreed one before it.
proof fn taken_grows<Candidate: Owned>(window: Window<Candidate>, taken: Int, place: Size) {
  require 0 <= taken < window.size(), window.layer(taken + 1).agreed == place
  require taken == 0 or window.layer(taken).agreed is not none

  claim place < window.layer(taken + 1).candidates.size
    and identical(
      window.path_at(taken + 1, place),
      window.path_at(taken, window.layer(taken).agreed else 0)
        + [window.layer(taken + 1).candidates[place]],
    )
}

// The windows have the same columns, whatever their candidates are.
pub spec fn have_same_cells<A: Owned, B: Owned>(a: Window<A>, b: Window<B>) -> Bool {
  a.size() == b.size()
    and every level in 0..=a.size() { a.layer(level).cells == b.layer(level).cells }
}

proof fn only_mark_is_unique(a: Size?, b: Size?, marks: [Bool]) {
  require is_only_mark(a, marks), is_only_mark(b, marks)

  claim a == b

  prove if a is some(place) { marks[place] }
  prove if b is some(place) { marks[place] }
}

// The columns alone settle the marks.
proof fn same_marks<A: Owned, B: Owned>(a: Window<A>, b: Window<B>, from: Int) {
  require have_same_cells(a, b), 1 <= from <= a.size()

  claim every level in from..=a.size() {
    a.layer(level).survives == b.layer(level).survives
      and a.layer(level).agreed == b.layer(level).agreed
  }

  decreases a.size() - from

  if from < a.size() { same_marks(a, b, from + 1) }
  prove if from < a.size() { a.layer(from + 1).fits_marks_of(a.layer(from)) }
  prove if from < a.size() { b.layer(from + 1).fits_marks_of(b.layer(from)) }

  only_mark_is_unique(a.layer(from).agreed, b.layer(from).agreed, a.layer(from).survives)
}

// The windows hold the same data. `identical` would also compare the slots that their queues use.
pub spec fn Window.is_same_as(self, other: Window<Candidate>) -> Bool {
  identical(@decided, other.decided) and identical(@pending.items(), other.pending.items())
}

pub proof fn same_windows<Candidate: Owned>(a: Window<Candidate>, b: Window<Candidate>) {
  require have_same_cells(a, b), identical(a.decided, b.decided)
  require every level in 1..=a.size() {
    identical(a.layer(level).candidates, b.layer(level).candidates)
  }

  claim a.is_same_as(b)

  if a.size() > 0 { same_marks(a, b, 1) }
  prove every at in 0..a.size() { identical(a.pending[at], b.pending[at]) }
}

// The columns also settle how many positions are agreed, and on which places.
pub proof fn same_rest<A: Owned, B: Owned>(
  a_rest: Window<A>,
  a: Window<A>,
  b_rest: Window<B>,
  b: Window<B>,
) {
  require have_same_cells(a, b),
    a.size() > 0,
    a_rest.gave_up_all_agreed(a),
    b_rest.gave_up_all_agreed(b)

  claim have_same_cells(a_rest, b_rest)
  claim a_rest.size() == a.size() or a_rest.emitted_place() == b_rest.emitted_place()

  same_marks(a, b, 1)
  prove b_rest.size() == 0 or b.layer(b.size() - b_rest.size() + 1).agreed is none
}
