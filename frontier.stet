// The next way into a node through each of its parents, with the cheapest on top.

part proofs/frontier

// The path of this `rank` into `parent`, and then the step from there. `cost` leaves out the node's
// own price, which is the same for all of its ways.
pub data Way { cost: i128, parent: Size, rank: Size }

// `heads` lists the same ways by parent, which is how claims speak of them.
pub type Frontier { heap: Heap<Way>, pub readonly heads: ProofOnly<List<Way?>> }
  claim is_heap(@heap.items(), comes_first) and has_heads(@heap.items(), @heads)

// The same order as the trellis uses, so that a node's first way is the one in its cell. A frontier
// has one way for each parent, so this settles every tie.
fn comes_first(a: Way, b: Way) -> Bool { (a.cost, a.parent) < (b.cost, b.parent) }

internal fn Frontier.new(take ways: List<Way>, heads: ProofOnly<List<Way?>>) -> Frontier {
  proved require has_heads(ways, heads)

  claim result.heads == heads

  heap = Heap.of(ways, comes_first)
  Frontier { heap, heads }
}

pub inline fn Frontier.peek(self) -> Way? {
  claim if result is some(way) {
    is_top(way, @heads)
  } else {
    every head in @heads { head is none }
  }

  @heap.peek()
}

internal fn Frontier.push(edit self, way: Way) {
  proved require way.parent < @heads.size and @heads[way.parent] is none

  claim @heads == (old @heads).with_item_at(way.parent, way)

  @heap.push(way, comes_first)
  @heads = proof_only(@heads.with_item_at(way.parent, way))
}

// Removes the top way, which the caller has seen.
internal inline fn Frontier.remove_top(edit self, top: ProofOnly<Way>) {
  proved require is_top(top, @heads)

  claim @heads == (old @heads).with_item_at(top.parent, none)
  claim @size() < (old self).size()

  @heap.pop(comes_first)
  @heads = proof_only(@heads.with_item_at(top.parent, none))
}

pub inline fn Frontier.size(self) -> Size {
  claim (result == 0) == every head in @heads { head is none }

  @heap.size
}
