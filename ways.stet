// The ranked ways into one node of a trellis. Each parent offers its own ways in order, one at a
// time, and this merges them.

// The path of this `rank` into `parent`, and then the step from there. `cost` leaves out the node's
// own price, which is the same for all of its ways.
pub data Way { cost: i128, parent: Size, rank: Size }

// `found` is the node's cheapest ways, in order. `frontier` has the last of those on top, above the
// next way through each other parent, and is empty once the node has no more.
pub type Ways { pub readonly found: List<Way>, frontier: Heap<Way> }

// The same order as the trellis uses, so that a node's first way is the one in its cell. A frontier
// has one way for each parent, so this settles every tie.
fn comes_first(a: Way, b: Way) -> Bool { (a.cost, a.parent) < (b.cost, b.parent) }

// Starts from the cheapest way through each parent that has one. Returns none if none has.
pub fn Ways.start(take firsts: List<Way>) -> Ways? {
  frontier = Heap.of(firsts, comes_first)
  Ways { found: [try frontier.peek()], frontier }
}

pub fn Ways.is_exhausted(self) -> Bool { @frontier.is_empty() }

pub fn Ways.last(self) -> Way { @found[@found.size - 1] }

// Finds one more way, or else is exhausted. `successor` is the cost of the next way through the
// last one's parent, if it has one, and `parents` are the candidates at the position before.
pub fn Ways.advance<Candidate: Equal>(edit self, successor: i128?, parents: [Candidate]) {
  last = @last()
  @frontier.pop(comes_first)
  if successor is some(cost) {
    @frontier.push(Way { cost, parent: last.parent, rank: last.rank + 1 }, comes_first)
  }

  while @frontier.peek() is some(way) {
    // A path through a repeated candidate would look like the one through its first copy.
    if way.rank > 0 or not is_repeat(parents, way.parent) { return @found.push(way) }
    @frontier.pop(comes_first)
  }
}

pub fn is_repeat<Candidate: Equal>(candidates: [Candidate], index: Size) -> Bool {
  candidates[..index].has(candidates[index])
}
