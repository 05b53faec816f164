// What it means for a window's marks to be right.

part of window

// The marks of the pending position `at` are right, given those after it. The newest position marks
// each reachable candidate, and any other marks the parents of the next one's marks.
spec fn has_right_marks<Candidate: Owned>(layers: [Layer<Candidate>], at: Int) -> Bool {
  require 0 <= at < layers.size

  layer = layers[at]
  layer.is_whole()
    and if at == layers.size - 1 {
      every place, cell in layer.cells { cell is none or layer.survives.get(place) == true }
    } else {
      layers[at + 1].fits_marks_of(layer)
    }
}

// Just the candidates that are on a surviving path are marked.
spec fn is_marked<Candidate: Owned>(layers: [Layer<Candidate>]) -> Bool {
  every at in 0..layers.size { has_right_marks(layers, at) }
}

// The same, except that the marks at `stale` haven't caught up with a change to those after it.
spec fn is_marked_but_for<Candidate: Owned>(layers: [Layer<Candidate>], stale: Int) -> Bool {
  every at in 0..layers.size {
    if at == stale { layers[at].is_whole() } else { has_right_marks(layers, at) }
  }
}

// The layer has a cell and a mark for each candidate, and only marks those that are reachable.
spec fn Layer.is_whole(self) -> Bool {
  @cells.size > 0
    and @cells.size == @candidates.size
    and @cells.size == @survives.size
    and every place, mark in @survives {
      if mark { @cells[place] is not none }
    }
}

// The layer before has just the marks that this one's paths need.
spec fn Layer.fits_marks_of(self, before: Layer<Candidate>) -> Bool {
  @has_marked_parents(before) and @needs_marks_of(before)
}

// The layer before lacks no mark that this one's paths need.
spec fn Layer.has_marked_parents(self, before: Layer<Candidate>) -> Bool {
  every place, entry in @cells {
    if @survives.get(place) == true and entry is some(cell) {
      cell.parent < before.survives.size and before.survives[cell.parent]
    }
  }
}

spec fn Layer.leads_from(self, parent: Int, place: Int) -> Bool {
  0 <= place < @survives.size
    and place < @cells.size
    and @survives[place]
    and @cells[place] is some(cell)
    and cell.parent == parent
}

// No mark of the layer before is left over from a path that has ended.
spec fn Layer.needs_marks_of(self, before: Layer<Candidate>) -> Bool {
  every parent, mark in before.survives {
    if mark {
      any place in 0..@survives.size { @leads_from(parent, place) }
    }
  }
}

spec fn Layer.has_no_more_marks(self, earlier: Layer<Candidate>) -> Bool {
  every place, mark in @survives {
    if mark { earlier.survives.get(place) == true }
  }
}

// `only` is the one place that's marked, or none if there are several or none.
spec fn is_only_mark(only: Size?, marks: [Bool]) -> Bool {
  if only is some(marked) {
    marked < marks.size and every place, mark in marks { mark == (place == marked) }
  } else {
    every place, mark in marks {
      if mark {
        any other in 0..marks.size { other != place and marks[other] }
      }
    }
  }
}

// Giving a stale layer the marks that the next one needs leaves only the one before it stale.
proof fn staleness_moves_back<Candidate: Owned>(
  layers: [Layer<Candidate>],
  earlier: [Layer<Candidate>],
  at: Int,
) {
  require 0 <= at < earlier.size - 1,
    is_marked_but_for(earlier, at),
    has_same_paths(layers, earlier)
  require trellis.has_parents(earlier[at + 1].cells, earlier[at].cells)
  require every other in 0..layers.size { other == at or identical(layers[other], earlier[other]) }
  require layers[at].survives.size == layers[at].cells.size
  require every parent, mark in layers[at].survives {
    mark
      == any place in 0..earlier[at + 1].survives.size { earlier[at + 1].leads_from(parent, place) }
  }

  claim is_marked_but_for(layers, at - 1) and has_same_paths(layers, earlier)

  // These two are all that changes.
  prove layers[at].is_whole() and layers[at + 1].fits_marks_of(layers[at])
}
