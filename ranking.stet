// Lists the paths through a finished trellis, cheapest first, by Jiménez and Marzal's recursive
// enumeration. The next path into a candidate continues some path into one at the position before,
// so each candidate keeps its own ranked list, which only grows when a later one asks for more.

import ./trellis { Column }

// A candidate, by its place. The end of the sequence is a node too, just past the last position,
// and every last candidate steps into it for free.
type Node { position: Size, index: Size }

// A way into a node: the path of this `rank` into `parent`, and then the step from there. `cost`
// leaves out the node's own price, which is the same for all of them.
type Way { cost: i128, parent: Size, rank: Size }

// `found` is the node's cheapest ways, in order. `frontier` has the last of those on top, above the
// next way through each other parent, and is empty once the node has no more.
type Ways { found: List<Way>, frontier: Heap<Way> }

// A node only gets an entry in `ways` when its second path is needed. Its first is in `columns`.
pub type Ranking<Candidate> {
  positions: [List<Candidate>],
  columns: List<Column>,
  ways: Map<Node, Ways>,
  listed: Size,
}

pub fn Ranking.new(positions: [List<Candidate>], take columns: List<Column>) -> Ranking<Candidate> {
  require positions.size == columns.size and columns.size > 0

  Ranking { positions, columns, ways: Map(), listed: 0 }
}

// Returns the indexes and the cost of the next path, or none once they've all been listed.
pub fn Ranking.next<Candidate: Equal, E>(
  edit self,
  transition_cost: fn(Candidate, Candidate) -> Int? fails E,
) -> (List<Size>, i128)? fails E {
  end = Node { position: @positions.size, index: 0 }
  if @listed == 0 { @open(end, transition_cost) } else { @extend(end, transition_cost) }
  way = try @ways_of(end).found.get(@listed)
  @listed += 1
  (@indexes_along(way), way.cost)
}

// The same order as the trellis uses, so that a node's first way is the one in its cell. A frontier
// has one way for each parent, so this settles every tie.
fn comes_first(a: Way, b: Way) -> Bool { (a.cost, a.parent) < (b.cost, b.parent) }

fn Ranking.ways_of(self, node: Node) -> edit Ways {
  @ways.get(node) else panic("a node is opened before its ways are read")
}

// Gives a node its entry, with the cheapest way through each parent.
fn Ranking.open<Candidate, E>(
  edit self,
  node: Node,
  transition_cost: fn(Candidate, Candidate) -> Int? fails E,
) fails E {
  before = node.position - 1
  var ways = List<Way>()
  for parent, entry in @columns[before] {
    cell = entry else continue
    step = if node.position == @positions.size {
      0
    } else {
      transition_cost(@positions[before][parent], @positions[node.position][node.index])
        else continue
    }

    ways.push(Way { cost: cell.total + step, parent, rank: 0 })
  }

  frontier = Heap.of(ways, comes_first)
  first = frontier.peek() else panic("transition_cost now forbids a transition that it allowed")
  @ways[node] = Ways { found: [first], frontier }
}

// Finds one more way into a node, if it has one. That may need one more into its last way's parent,
// and so on back. A path is as long as the input, so this keeps a stack and doesn't recurse.
fn Ranking.extend<Candidate: Equal, E>(
  edit self,
  target: Node,
  transition_cost: fn(Candidate, Candidate) -> Int? fails E,
) fails E {
  var waiting = List<Node>(), node = target
  while node.position > 0 {
    if not @ways.has(node) { @open(node, transition_cost) }
    last = @ways_of(node).frontier.peek() else break
    waiting.push(node)
    node = Node { position: node.position - 1, index: last.parent }
    if @successor(node, last) is not none { break }
  }

  for each_node in reverse waiting { @advance(each_node) }
}

// Returns the way that takes the same step from the parent's next path, if that has been found.
fn Ranking.successor(self, parent: Node, way: Way) -> Way? {
  found = (try @ways.get(parent)).found
  extra = (try found.get(way.rank + 1)).cost - found[way.rank].cost
  Way { ..way, cost: way.cost + extra, rank: way.rank + 1 }
}

// Replaces the top of a node's frontier by its successor, and adds the new top to what's found.
fn Ranking.advance<Candidate: Equal>(edit self, node: Node) {
  before = node.position - 1
  last = @ways_of(node).frontier.pop(comes_first) else panic("a node with no more ways never waits")
  successor = @successor(Node { position: before, index: last.parent }, last)
  candidates = @positions[before]

  edit ways = @ways_of(node)
  if successor is some(way) { ways.frontier.push(way, comes_first) }
  while ways.frontier.peek() is some(way) {
    // A path through a repeated candidate would look like the one through its first copy.
    is_repeat = way.rank == 0 and candidates[..way.parent].has(candidates[way.parent])
    if not is_repeat { return ways.found.push(way) }
    ways.frontier.pop(comes_first)
  }
}

fn Ranking.indexes_along(self, last: Way) -> List<Size> {
  var indexes = List<Size>(), index = last.parent, rank = last.rank
  for position in reverse 0..@positions.size {
    indexes.push(index)
    if rank == 0 {
      index = trellis.parent_of(@columns[position], index)
    } else {
      way = @ways_of(Node { position, index }).found[rank]
      (index, rank) = (way.parent, way.rank)
    }
  }

  indexes.reverse()
  indexes
}
