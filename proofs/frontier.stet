// How a frontier's heap and its heads agree.

part of frontier

spec fn is_head(way: Way, heads: [Way?]) -> Bool {
  way.parent < heads.size and heads[way.parent] == way
}

// Each head is listed under its own parent, and the ways are those heads, once each.
pub spec fn has_heads(ways: [Way], heads: [Way?]) -> Bool {
  (every parent, head in heads {
    if head is some(way) { way.parent == parent }
  })
    and every way: Way {
      ways.count_of(way) == if is_head(way, heads) { 1 } else { 0 }
    }
}

// The way is the cheapest head, with a tie going to the lowest parent.
pub spec fn is_top(way: Way, heads: [Way?]) -> Bool {
  is_head(way, heads) and every parent, head in heads {
    if head is some(other) {
      way.cost < other.cost or (way.cost == other.cost and way.parent <= parent)
    }
  }
}
