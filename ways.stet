// The ranked ways into one node of a trellis. Each parent offers its own ways in order, one at a
// time, and this merges them.

import ./frontier { Frontier, Way, is_top }

part proofs/ways

// `found` is the node's cheapest ways, in order. `frontier` has the last of those on top, above the
// next way through each other parent, and is empty once the node has no more.
//
// The other fields have an item for each parent: its cheapest way, whether it repeats an earlier
// candidate, and where in `found` its ways are.
pub type Ways {
  pub readonly found: List<Way>,
  pub readonly frontier: Frontier,
  pub readonly firsts: ProofOnly<List<Way?>>,
  pub readonly repeats: ProofOnly<List<Bool>>,
  pub readonly places: ProofOnly<List<List<Size>>>,
}
  claim @firsts.size == @places.size,
    @repeats.size == @places.size,
    @frontier.heads.size == @places.size
  claim @found.size > 0 and is_top(@found[0], @firsts) and @found[0].rank == 0
  claim is_cheapest_first(@found) and is_placed(@found, @places)
  claim every parent, repeats in @repeats {
    if repeats and parent != @found[0].parent { @places[parent].size == 0 }
  }
  claim @frontier.size() == 0 or is_top(@found[@found.size - 1], @frontier.heads)
  claim are_next(@frontier.heads, @places, @found[@found.size - 1].parent)

// Starts from the cheapest way through each parent that has one. Returns none if none has.
internal fn Ways.start(
  take ways: List<Way>,
  firsts: ProofOnly<List<Way?>>,
  repeats: ProofOnly<List<Bool>>,
) -> Ways? {
  proved require frontier.has_heads(ways, firsts) and repeats.size == firsts.size
  proved require every first in firsts {
    if first is some(way) { way.rank == 0 }
  }

  claim if result is some(started) {
    started.firsts == firsts
      and started.repeats == repeats
      and started.frontier.heads == firsts
      and started.found.size == 1
      and not started.is_exhausted()
  } else {
    every first in firsts { first is none }
  }

  next = Frontier.new(ways, firsts)
  first = try next.peek()
  spec nowhere: List<Size> = []
  spec places = firsts.map(_ => nowhere).with_item_at(first.parent, [0])
  Ways { found: [first], frontier: next, firsts, repeats, places: proof_only(places) }
}

pub fn Ways.is_exhausted(self) -> Bool { @frontier.size() == 0 }

pub fn Ways.last(self) -> Way { @found[@found.size - 1] }

// Finds one more way, or else is exhausted. `successor` is the cost of the next way through the
// last one's parent, if it has one, and `parents` are the candidates at the position before.
internal fn Ways.advance<Candidate: Equal>(edit self, successor: i128?, parents: [Candidate]) {
  proved require not @is_exhausted() and @repeats == repeats_in(parents)
  proved require if successor is some(cost) { @last().cost <= cost }

  claim @follows(old self, successor)

  last = @last()
  @frontier.remove_top(proof_only(last))
  if successor is some(cost) {
    @frontier.push(Way { cost, parent: last.parent, rank: last.rank + 1 })
  }

  spec offered = @frontier.heads
  while @frontier.peek() is some(way) {
    invariant @frontier.heads.size == offered.size and every parent, head in @frontier.heads {
      head == offered[parent] or (head is none and @repeats[parent])
    }

    decreases @frontier.size()

    // A path through a repeated candidate would look like the one through its first copy.
    if way.rank > 0 or not is_repeat(parents, way.parent) {
      @places = proof_only(@places.with_item_at(way.parent, @places[way.parent] + [@found.size]))
      return @found.push(way)
    }

    @frontier.remove_top(proof_only(way))
  }
}

fn is_repeat<Candidate: Equal>(candidates: [Candidate], index: Size) -> Bool {
  proved require index < candidates.size

  candidates[..index].has(candidates[index])
}
