// Lists the paths through a finished trellis, cheapest first, by Jiménez and Marzal's recursive
// enumeration. The next path into a candidate continues some path into one at the position before,
// so each candidate keeps its own ranked list, which only grows when a later one asks for more.

import ./trellis { Column }
import ./ways { Way, Ways }

// A candidate, by its place. The end of the sequence is a node too, just past the last position,
// and every last candidate steps into it for free.
type Node { position: Size, index: Size }

// A node only gets an entry in `opened` when its second path is needed. Its first is in `columns`.
pub type Ranking<Candidate> {
  positions: [List<Candidate>],
  columns: List<Column>,
  opened: Map<Node, Ways>,
}

pub fn Ranking.new(positions: [List<Candidate>], take columns: List<Column>) -> Ranking<Candidate> {
  require positions.size == columns.size and columns.size > 0

  Ranking { positions, columns, opened: Map() }
}

// Finds the `count` cheapest paths, or all if there are fewer, and returns their ways into the end.
pub fn Ranking.search<Candidate: Equal, E>(
  edit self,
  count: Int,
  transition_cost: fn(Candidate, Candidate) -> Int? fails E,
) -> List<Way> fails E {
  end = Node { position: @positions.size, index: 0 }
  @open(end, transition_cost)
  while @ways_of(end).found.size < count and not @ways_of(end).is_exhausted() {
    @extend(end, transition_cost)
  }

  @ways_of(end).found
}

fn Ranking.ways_of(self, node: Node) -> edit Ways {
  @opened.get(node) else panic("a node is opened before its ways are read")
}

// Gives a node its entry, with the cheapest way through each parent.
fn Ranking.open<Candidate, E>(
  edit self,
  node: Node,
  transition_cost: fn(Candidate, Candidate) -> Int? fails E,
) fails E {
  before = node.position - 1
  var firsts = List<Way>()
  for parent, entry in @columns[before] {
    cell = entry else continue
    step = if node.position == @positions.size {
      0
    } else {
      transition_cost(@positions[before][parent], @positions[node.position][node.index])
        else continue
    }

    firsts.push(Way { cost: cell.total + step, parent, rank: 0 })
  }

  @opened[node] =
    Ways.start(firsts) else panic("transition_cost now forbids a transition that it allowed")
}

// Finds one more way into a node, if it has one. That may need one more into its last way's parent,
// and so on back. A path is as long as the input, so this keeps a stack and doesn't recurse.
fn Ranking.extend<Candidate: Equal, E>(
  edit self,
  target: Node,
  transition_cost: fn(Candidate, Candidate) -> Int? fails E,
) fails E {
  var waiting = List<Node>(), node = target
  while node.position > 0 {
    if not @opened.has(node) { @open(node, transition_cost) }
    if @ways_of(node).is_exhausted() { break }
    last = @ways_of(node).last()
    waiting.push(node)
    node = Node { position: node.position - 1, index: last.parent }
    if @successor(node, last) is not none { break }
  }

  for each_node in reverse waiting { @advance(each_node) }
}

// Returns the cost of taking the same step from the parent's next path, if that has been found.
fn Ranking.successor(self, parent: Node, way: Way) -> i128? {
  found = (try @opened.get(parent)).found
  way.cost + ((try found.get(way.rank + 1)).cost - found[way.rank].cost)
}

// Finds a node's next way, once its last way's parent has found its own next one or has run out.
fn Ranking.advance<Candidate: Equal>(edit self, node: Node) {
  before = node.position - 1
  last = @ways_of(node).last()
  successor = @successor(Node { position: before, index: last.parent }, last)
  parents = @positions[before]
  @ways_of(node).advance(successor, parents)
}

// Returns the index at each position of the path that takes this way into the end.
pub fn Ranking.indexes_along(self, last: Way) -> List<Size> {
  var indexes = List<Size>(), index = last.parent, rank = last.rank
  for position in reverse 0..@positions.size {
    indexes.push(index)
    if rank == 0 {
      index = trellis.parent_of(@columns[position], index)
    } else {
      way = @ways_of(Node { position, index }).found[rank]
      (index, rank) = (way.parent, way.rank)
    }
  }

  indexes.reverse()
  indexes
}
