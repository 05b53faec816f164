// How each node's ways rest on those of its parents. None of this depends on the prices.

part of ranking

pub spec fn Ranking.is_new(self) -> Bool {
  every node: Node { not @opened.has(node) }
}

pub spec fn Ranking.has_trellis_of(self, other: Ranking<Candidate>) -> Bool {
  identical(@positions, other.positions) and @columns == other.columns
}

// These are the ways into the end, and there are `count` of them unless it has no more.
pub spec fn Ranking.has_found(self, found: [Way], count: Int) -> Bool {
  entry_at(@opened, @positions.size, 0) is some(entry)
    and found == entry.found
    and (found.size == count or (found.size < count and entry.is_exhausted()))
}

spec fn entry_at(opened: Map<Node, Ways>, position: Int, place: Int) -> Ways? {
  if not (0 <= position <= 1 << 56 and 0 <= place <= 1 << 56) { return none }
  opened.get(Node { position, place })
}

// A node that hasn't been opened has just its first path.
spec fn found_count(entry: Ways?) -> Int {
  if entry is some(known) { known.found.size } else { 1 }
}

spec fn has_run_out(entry: Ways?) -> Bool { entry is some(known) and known.is_exhausted() }

// How much more a node's path of this rank costs than its first.
spec fn extra(entry: Ways?, rank: Int) -> Int {
  if entry is some(known) and 0 <= rank < known.found.size {
    known.found[rank].cost - known.found[0].cost
  } else {
    0
  }
}

// The node has parents, and is either a reachable candidate or the end.
spec fn is_inner(node: Node, columns: [Column]) -> Bool {
  node.position > 0
    and (node.position == columns.size
      or (node.position < columns.size and trellis.has_cell(columns[node.position], node.place)))
}

// The entry has an item for each candidate before its node, and ways only through reachable ones.
spec fn fits<Candidate: Equal>(
  entry: Ways,
  node: Node,
  positions: [List<Candidate>],
  columns: [Column],
) -> Bool {
  is_inner(node, columns)
    and positions.size == columns.size
    and entry.firsts.size == columns[node.position - 1].size
    and entry.takes_one_of_each(positions[node.position - 1])
    and every parent, first in entry.firsts {
      if first is not none { columns[node.position - 1][parent] is not none }
    }
}

// The way continues a path that its parent has found, and costs as much more as that one does.
spec fn is_real(way: Way, entry: Ways, node: Node, opened: Map<Node, Ways>) -> Bool {
  source = entry_at(opened, node.position - 1, way.parent)
  way.parent < entry.firsts.size
    and entry.firsts[way.parent] is some(first)
    and way.rank < found_count(source)
    and way.cost == first.cost + extra(source, way.rank)
}

// The entry's ways are real, and it has only let go of a parent after taking all of that one's
// paths. A candidate at the first position has just one.
spec fn is_fed(entry: Ways, node: Node, opened: Map<Node, Ways>) -> Bool {
  (every way in entry.found { is_real(way, entry, node, opened) })
    and every parent, head in entry.frontier.heads {
      source = entry_at(opened, node.position - 1, parent)
      if head is some(way) {
        is_real(way, entry, node, opened)
      } else {
        entry.firsts[parent] is none
          or entry.repeats[parent]
          or ((node.position == 1 or has_run_out(source))
            and entry.slots[parent].size == found_count(source))
      }
    }
}

spec fn are_fed(opened: Map<Node, Ways>) -> Bool {
  every node: Node {
    if opened.get(node) is some(entry) { node.position > 0 and is_fed(entry, node, opened) }
  }
}

spec fn differ_only_at(a: Map<Node, Ways>, b: Map<Node, Ways>, node: Node) -> Bool {
  every other: Node { other == node or identical(a.get(other), b.get(other)) }
}

// The node has found one more way, or else that it has no more.
spec fn has_advanced(now: Ways?, earlier: Ways?) -> Bool {
  now is some(entry)
    and earlier is some(was)
    and entry.firsts == was.firsts
    and entry.found.size == was.found.size + if entry.is_exhausted() { 0 } else { 1 }
}

// The child may have more ways, and its last one goes through this parent.
spec fn waits_for(child: Node, parent: Node, opened: Map<Node, Ways>) -> Bool {
  opened.get(child) is some(entry)
    and not entry.is_exhausted()
    and parent.position == child.position - 1
    and parent.place == entry.last().parent
}

// The nodes go back from the target, each waiting for the next.
spec fn is_chain(nodes: [Node], target: Node, opened: Map<Node, Ways>) -> Bool {
  opaque

  every at, node in nodes {
    node.position == target.position - at
      and if at == 0 { node == target } else { waits_for(nodes[at - 1], node, opened) }
  }
}

// The parent of the node's last way has found its next path, or has none.
spec fn is_ready(node: Node, opened: Map<Node, Ways>) -> Bool {
  entry = opened.get(node) else return false
  source = entry_at(opened, node.position - 1, entry.last().parent)
  not entry.is_exhausted()
    and (node.position == 1 or has_run_out(source) or entry.last().rank + 1 < found_count(source))
}

proof fn chain_end(nodes: [Node], last: Node, target: Node, opened: Map<Node, Ways>) {
  require is_chain(nodes + [last], target, opened)

  claim is_chain(nodes, target, opened) and last.position == target.position - nodes.size
  claim if nodes.size == 0 {
    last == target
  } else {
    waits_for(nodes[nodes.size - 1], last, opened)
  }
}

proof fn chain_grows(
  nodes: [Node],
  last: Node,
  parent: Node,
  target: Node,
  opened: Map<Node, Ways>,
) {
  require is_chain(nodes + [last], target, opened), waits_for(last, parent, opened)

  claim is_chain(nodes + [last] + [parent], target, opened)
}

// A change at the far end of a chain leaves it whole.
proof fn chain_is_kept(
  nodes: [Node],
  target: Node,
  earlier: Map<Node, Ways>,
  now: Map<Node, Ways>,
) {
  require nodes.size > 0, is_chain(nodes, target, earlier)
  require differ_only_at(now, earlier, nodes[nodes.size - 1])

  claim is_chain(nodes, target, now)

  prove every at in 1..nodes.size {
    nodes[at - 1] != nodes[nodes.size - 1]
      and identical(now.get(nodes[at - 1]), earlier.get(nodes[at - 1]))
  }
}

// Once the far end of a chain has advanced, the node that waited for it is ready.
proof fn chain_unwinds(
  nodes: [Node],
  last: Node,
  target: Node,
  earlier: Map<Node, Ways>,
  now: Map<Node, Ways>,
) {
  require is_chain(nodes + [last], target, earlier), are_fed(earlier)
  require differ_only_at(now, earlier, last), has_advanced(now.get(last), earlier.get(last))

  claim is_chain(nodes, target, now)
  claim if nodes.size > 0 {
    is_ready(nodes[nodes.size - 1], now) and identical(now.get(target), earlier.get(target))
  } else {
    last == target
  }

  chain_is_kept(nodes + [last], target, earlier, now)
}

proof fn successor_is_fed(
  now: Ways,
  was: Ways,
  successor: i128?,
  node: Node,
  opened: Map<Node, Ways>,
) {
  spec last = was.last()
  spec source = entry_at(opened, node.position - 1, last.parent)

  require is_fed(was, node, opened), not was.is_exhausted(), now.follows(was, successor)
  require if successor is some(cost) {
    last.rank + 1 < found_count(source)
      and cost == last.cost + extra(source, last.rank + 1) - extra(source, last.rank)
  } else {
    last.rank + 1 >= found_count(source) and (node.position == 1 or has_run_out(source))
  }

  claim is_fed(now, node, opened)
}

// Opening a node, or adding to its ways, takes nothing from the nodes that rest on it.
proof fn still_fed(earlier: Map<Node, Ways>, now: Map<Node, Ways>, node: Node) {
  require are_fed(earlier), differ_only_at(now, earlier, node), node.position > 0
  require now.get(node) is some(entry) and is_fed(entry, node, earlier)
  require if now.get(node) is some(entry) and earlier.get(node) is some(was) {
    not was.is_exhausted() and was.found.is_prefix_of(entry.found)
  }

  claim are_fed(now)
}
