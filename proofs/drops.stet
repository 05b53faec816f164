// Which of a window's newest positions can be dropped.

part of window

// Every cell's parent has a cell, whether or not its path survives. `start` is the column before
// the first layer.
spec fn are_linked<Candidate: Owned>(start: [Cell?], layers: [Layer<Candidate>]) -> Bool {
  opaque

  every at, layer in layers {
    trellis.has_parents(layer.cells, if at == 0 { start } else { layers[at - 1].cells })
  }
}

// These are the places that the paths to `level` pick at the level `from`.
pub spec fn Window.has_places(self, places: [Size?], from: Int, level: Int) -> Bool {
  places.size == @layer(level).cells.size and every place, entry in places {
    if entry is some(picked) {
      @layer(level).cells[place] is not none
        and picked == place_in(@pending.items(), from, level, place)
    } else {
      @layer(level).cells[place] is none
    }
  }
}

// The path to each reachable candidate of this layer keeps the emitted choices.
pub spec fn Window.agrees_at(self, level: Int) -> Bool {
  opaque

  every place, cell in @layer(level).cells {
    if cell is not none and @decided.agreed is some(emitted) {
      place_in(@pending.items(), 0, level, place) == emitted
    }
  }
}

// The emitted choices would be agreed without this many of the newest positions.
pub spec fn Window.can_drop(self, count: Int) -> Bool {
  count == 0 or (0 < count <= @size() and @agrees_at(@size() - count))
}

// They wouldn't be without any more than that.
pub spec fn Window.can_drop_just(self, count: Int) -> Bool {
  0 <= count <= @size()
    and every level in 0..@size() { @agrees_at(level) == (level >= @size() - count) }
}

// Candidates, marks and later layers make no difference to the places on a path.
proof fn same_places<A: Owned, B: Owned>(a: [Layer<A>], b: [Layer<B>], from: Int, level: Int) {
  require 0 <= level <= a.size,
    level <= b.size,
    every other in 0..level { a[other].cells == b[other].cells }

  claim every place: Size {
    place_in(a, from, level, place) == place_in(b, from, level, place)
  }

  if level > 0 { same_places(a, b, from, level - 1) }
}

pub proof fn same_agreement_at<A: Owned, B: Owned>(a: Window<A>, b: Window<B>, level: Int) {
  require 0 <= level <= a.size(), level <= b.size(), a.emitted_place() == b.emitted_place()
  require every other in 0..=level { a.layer(other).cells == b.layer(other).cells }

  claim a.agrees_at(level) == b.agrees_at(level)

  prove every other in 0..level { a.pending[other].cells == b.pending[other].cells }

  same_places(a.pending.items(), b.pending.items(), 0, level)
}

// Once the paths agree, those that go on from them do too.
pub proof fn agreement_lasts<Candidate: Owned>(window: Window<Candidate>, from: Int, upto: Int) {
  require 0 <= from <= upto <= window.size(), window.agrees_at(from)

  claim every level in from..=upto { window.agrees_at(level) }

  if upto > from {
    agreement_lasts(window, from, upto - 1)
    layer_is_linked(window, upto)
    prove window.agrees_at(upto - 1)
  }
}

pub proof fn layer_is_linked<Candidate: Owned>(window: Window<Candidate>, level: Int) {
  require 1 <= level <= window.size()

  claim trellis.has_parents(window.layer(level).cells, window.layer(level - 1).cells)
  claim any cell in window.layer(level).cells { cell is not none }

  some_path_survives(window, level)
}

// If the marked paths to some layer all go on from this place, so do those to the first.
proof fn marks_start_at<Candidate: Owned>(layers: [Layer<Candidate>], level: Int, emitted: Int) {
  require 1 <= level <= layers.size, is_marked(layers)
  require every place, mark in layers[level - 1].survives {
    if mark { place_in(layers, 0, level, place) == emitted }
  }

  claim every place, entry in layers[0].cells {
    if layers[0].survives.get(place) == true and entry is some(cell) { cell.parent == emitted }
  }

  if level > 1 { marks_start_at(layers, level - 1, emitted) }
}

// A push that emits nothing leaves one more position that can be dropped.
pub proof fn quiet_push_is_droppable<Candidate: Owned>(
  window: Window<Candidate>,
  earlier: Window<Candidate>,
  count: Int,
) {
  require window.extends(earlier), earlier.can_drop(count)

  claim window.can_drop(count + 1)

  survivors_agree(earlier, earlier.size())
  same_agreement_at(window, earlier, earlier.size() - count)
}

proof fn survivors_agree<Candidate: Owned>(window: Window<Candidate>, level: Int) {
  require 0 <= level <= window.size()

  claim every place, mark in window.layer(level).survives {
    if mark and window.emitted_place() is some(emitted) {
      place_in(window.pending.items(), 0, level, place) == emitted
    }
  }

  if level > 0 { survivors_agree(window, level - 1) }
}

pub proof fn can_drop_fewer<Candidate: Owned>(window: Window<Candidate>, count: Int) {
  require window.can_drop(count)

  claim every fewer in 0..=count { window.can_drop(fewer) }

  if count > 0 {
    agreement_lasts(window, window.size() - count, window.size())
  }
}
