// The ranked ways into one node of a trellis. Each parent offers its own ways in order, one at a
// time, and this merges them.

import ./frontier { Frontier, Way, is_top }

part proofs/ways

// `found` is the node's cheapest ways, in order. `frontier` has the last of those on top, above the
// next way through each other parent, and is empty once the node has no more.
//
// The other fields have an item for each parent: its cheapest way, whether it was skipped as a
// repeat, and where in `found` its ways are.
pub type Ways {
  pub readonly found: List<Way>,
  pub readonly frontier: Frontier,
  pub readonly firsts: ProofOnly<List<Way?>>,
  pub readonly repeats: ProofOnly<List<Bool>>,
  pub readonly slots: ProofOnly<List<List<Size>>>,
}
  claim @firsts.size == @slots.size,
    @repeats.size == @slots.size,
    @frontier.heads.size == @slots.size
  claim @found.size > 0 and is_top(@found[0], @firsts) and @found[0].rank == 0
  claim is_cheapest_first(@found) and has_slots(@found, @slots)
  claim every parent, repeats in @repeats {
    if repeats { @slots[parent].size == 0 and @frontier.heads[parent] is none }
  }
  claim @frontier.size() == 0 or is_top(@found[@found.size - 1], @frontier.heads)
  claim are_next(@frontier.heads, @slots, @found[@found.size - 1].parent)

// Starts from the cheapest way through each parent that has one. Returns none if none has.
internal fn Ways.start(take ways: List<Way>, firsts: ProofOnly<List<Way?>>) -> Ways? {
  proved require frontier.has_heads(ways, firsts)
  proved require every first in firsts {
    if first is some(way) { way.rank == 0 }
  }

  claim if result is some(started) {
    started.firsts == firsts
      and not started.repeats.has(true)
      and started.frontier.heads == firsts
      and started.found.size == 1
      and not started.is_exhausted()
  } else {
    every first in firsts { first is none }
  }

  next = Frontier.new(ways, firsts)
  first = try next.peek()
  spec nowhere: List<Size> = []
  spec slots = firsts.map(_ => nowhere).with_item_at(first.parent, [0])
  Ways {
    found: [first],
    frontier: next,
    firsts,
    repeats: proof_only(firsts.map(_ => false)),
    slots: proof_only(slots),
  }
}

pub fn Ways.is_exhausted(self) -> Bool { @frontier.size() == 0 }

pub fn Ways.last(self) -> Way { @found[@found.size - 1] }

// Finds one more way, or else is exhausted. `successor` is the cost of the next way through the
// last one's parent, if it has one, and `parents` are the candidates at the position before.
internal fn Ways.advance<Candidate: Equal>(edit self, successor: i128?, parents: [Candidate]) {
  proved require not @is_exhausted() and @takes_one_of_each(parents)
  proved require if successor is some(cost) { @last().cost <= cost }

  claim @follows(old self, successor) and @takes_one_of_each(parents)

  last = @last()
  @frontier.remove_top(proof_only(last))
  if successor is some(cost) {
    @frontier.push(Way { cost, parent: last.parent, rank: last.rank + 1 })
  }

  spec offered = @frontier.heads
  while @frontier.peek() is some(way) {
    invariant @frontier.heads.size == offered.size and every parent, head in @frontier.heads {
      head == offered[parent] or (head is none and @repeats[parent])
    }

    invariant @repeats.size == offered.size and every parent, repeats in @repeats {
      if repeats {
        @slots[parent].size == 0
          and @frontier.heads[parent] is none
          and any taken in @found { parents[taken.parent] == parents[parent] }
      } else {
        not (old @repeats)[parent]
      }
    }

    decreases @frontier.size()

    if way.rank > 0 or not is_repeat(@found, parents, way.parent) {
      // A parent that offers its second way has had its first taken.
      prove if way.rank > 0 { @found[@slots[way.parent][0]].parent == way.parent }
      @slots = proof_only(@slots.with_item_at(way.parent, @slots[way.parent] + [@found.size]))
      return @found.push(way)
    }

    @frontier.remove_top(proof_only(way))
    @repeats = proof_only(@repeats.with_item_at(way.parent, true))
  }
}

// A path through this parent would look like one through an equal parent that's already in use.
// Equal candidates may have different prices, so the copy to keep is the cheapest, which was found
// first, and not the one that's listed first.
fn is_repeat<Candidate: Equal>(found: [Way], parents: [Candidate], parent: Size) -> Bool {
  proved require parent < parents.size and every way in found { way.parent < parents.size }

  claim result == any way in found { parents[way.parent] == parents[parent] }

  found.any(way => parents[way.parent] == parents[parent])
}
