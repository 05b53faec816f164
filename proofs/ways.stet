// The terms of the claims about a node's ways.

part of ways

// The found ways go through no two parents that are equal, and through an equal of each that was
// skipped.
pub spec fn Ways.takes_one_of_each<Candidate: Equal>(self, parents: [Candidate]) -> Bool {
  parents.size == @firsts.size
    and (every one in @found {
      every other in @found {
        one.parent == other.parent or parents[one.parent] != parents[other.parent]
      }
    })
    and every parent, repeats in @repeats {
      if repeats {
        any way in @found { parents[way.parent] == parents[parent] }
      }
    }
}

spec fn is_cheapest_first(ways: [Way]) -> Bool {
  every later, way in ways {
    every earlier in 0..later { ways[earlier].cost <= way.cost }
  }
}

// The way with some parent and rank is at `slots[parent][rank]`. So none is found twice, and no
// parent's ranks have a gap.
spec fn has_slots(found: [Way], slots: [List<Size>]) -> Bool {
  (every slot, way in found {
    way.parent < slots.size
      and way.rank < slots[way.parent].size
      and slots[way.parent][way.rank] == slot
  })
    and every parent, ranks in slots {
      every rank, slot in ranks {
        slot < found.size and found[slot].parent == parent and found[slot].rank == rank
      }
    }
}

// Each head is its parent's first way that hasn't been found, except the one that was found last.
spec fn are_next(heads: [Way?], slots: [List<Size>], last_parent: Int) -> Bool {
  heads.size == slots.size and every parent, head in heads {
    if head is some(way) {
      way.parent == parent
        and slots[parent].size == way.rank + if parent == last_parent { 1 } else { 0 }
    }
  }
}

// This is `earlier` after its last way has been replaced by its successor. Only a repeated
// candidate can have lost its head besides.
pub spec fn Ways.follows(self, earlier: Ways, successor: i128?) -> Bool {
  last = earlier.last()
  @firsts == earlier.firsts
    and (every parent, repeats in earlier.repeats {
      if repeats { @repeats[parent] }
    })
    and @found == (if @is_exhausted() { earlier.found } else { earlier.found + [@last()] })
    and every parent, head in @frontier.heads {
      if head is some(way) {
        if parent == last.parent {
          successor == way.cost and way.rank == last.rank + 1
        } else {
          head == earlier.frontier.heads[parent]
        }
      } else {
        @slots[parent] == earlier.slots[parent]
          and (@repeats[parent]
            or if parent == last.parent {
              successor is none
            } else {
              earlier.frontier.heads[parent] is none
            })
      }
    }
}
