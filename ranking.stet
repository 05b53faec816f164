// Lists the paths through a finished trellis, cheapest first, by Jiménez and Marzal's recursive
// enumeration. The next path into a candidate continues some path into one at the position before,
// so each candidate keeps its own ranked list, which only grows when a later one asks for more.

import ./frontier { Way }
import ./rules
import ./trellis { Column }
import ./ways { Ways }

part proofs/ranking, proofs/ranked_paths, proofs/steady_prices

// A candidate, by its place. The end of the sequence is a node too, just past the last position,
// and every last candidate steps into it for free.
type Node { position: Size, place: Size }

// A node only gets an entry in `opened` when its second path is needed. Its first is in `columns`.
pub type Ranking<Candidate: Equal> {
  pub readonly positions: [List<Candidate>],
  pub readonly columns: List<Column>,
  opened: Map<Node, Ways>,
}
  claim @columns.size == @positions.size > 0 and trellis.is_well_formed(@columns, @positions)
  claim every node: Node {
    if @opened.get(node) is some(entry) { fits(entry, node, @positions, @columns) }
  }
  claim are_fed(@opened)

internal fn Ranking.new(
  positions: [List<Candidate>],
  take columns: List<Column>,
) -> Ranking<Candidate> {
  require positions.size == columns.size and columns.size > 0
  proved require trellis.is_well_formed(columns, positions)

  claim identical(result.positions, positions) and result.columns == columns and result.is_new()

  Ranking { positions, columns, opened: Map() }
}

// Finds the `count` cheapest paths, or all if there are fewer, and returns their ways into the end.
internal fn Ranking.find<Candidate: Equal, E>(
  edit self,
  count: Int,
  candidate_cost: fn(Candidate) -> Int fails E,
  transition_cost: fn(Candidate, Candidate) -> Int? fails E,
) -> List<Way> fails E {
  proved require @is_new() and count > 0

  claim @has_trellis_of(old self)
  claim if succeeds { @has_found(result, count) }
  claim if succeeds {
    every way in result { @has_path(@positions.size - 1, way.parent, way.rank) }
  }

  claim if succeeds { @is_priced_by(transition_cost) }
  claim if (old self).is_steady(candidate_cost, transition_cost) { prices_changed never called }

  end = Node { position: @positions.size, place: 0 }
  @open(end, candidate_cost, transition_cost)
  for found in 1..count {
    invariant @has_trellis_of(old self)
    invariant @is_priced_by(transition_cost)
    invariant @opened.get(end) is some(entry)
      and (entry.found.size == found or (entry.found.size < found and entry.is_exhausted()))

    if @ways_of(end).is_exhausted() { break }
    @extend(end, candidate_cost, transition_cost)
  }

  @ways_of(end).found
}

fn Ranking.ways_of(self, node: Node) -> edit Ways {
  @opened.get(node) else panic("a node is opened before its ways are read")
}

// Gives a node its entry, with the cheapest way through each parent.
fn Ranking.open<Candidate: Equal, E>(
  edit self,
  node: Node,
  candidate_cost: fn(Candidate) -> Int fails E,
  transition_cost: fn(Candidate, Candidate) -> Int? fails E,
) fails E {
  proved require is_inner(node, @columns) and not @opened.has(node)

  claim @has_trellis_of(old self) and differ_only_at(@opened, old @opened, node)
  claim if succeeds {
    @opened.get(node) is some(entry) and entry.found.size == 1 and not entry.is_exhausted()
  }

  claim if (old self).is_priced_by(transition_cost) { @is_priced_by(transition_cost) }
  claim if (old self).is_steady(candidate_cost, transition_cost) { prices_changed never called }

  before = node.position - 1
  var cheapest = List<Way>()
  spec var firsts: List<Way?> = []
  for parent, entry in @columns[before] {
    invariant firsts.size == parent and frontier.has_heads(cheapest, firsts)
    invariant are_firsts(firsts, node, @positions, @columns, transition_cost)
    invariant every at, first in firsts {
      if first is some(way) { way.rank == 0 and @columns[before][at] is not none }
    }

    spec nothing: Way? = none
    spec firsts = firsts + [nothing]
    cell = entry else continue
    step = if node.position == @positions.size {
      0
    } else {
      transition_cost(@positions[before][parent], @positions[node.position][node.place])
        else continue
    }

    way = Way { cost: cell.total + step, parent, rank: 0 }
    cheapest.push(way)
    spec firsts = firsts.with_item_at(parent, way)
  }

  proof if @is_steady(candidate_cost, transition_cost) {
    some_first_is_left(self, node, firsts, candidate_cost, transition_cost)
  }

  started = Ways.start(cheapest, proof_only(firsts)) else prices_changed()

  // A node's first path is read from its cell, and the others from its ways. If those disagreed, a
  // path could be listed twice, or at the wrong cost.
  if node.position < @columns.size and @columns[node.position][node.place] is some(cell) {
    first = started.last()
    total = first.cost + candidate_cost(@positions[node.position][node.place])
    if first.parent != cell.parent or total != cell.total { prices_changed() }
  }

  spec earlier = @opened
  prove is_fed(started, node, earlier)
  @opened[node] = started
  proof still_fed(earlier, @opened, node)
}

// Finds one more way into a node, if it has one. That may need one more into its last way's parent,
// and so on back. A path is as long as the input, so this keeps a stack and doesn't recurse.
fn Ranking.extend<Candidate: Equal, E>(
  edit self,
  target: Node,
  candidate_cost: fn(Candidate) -> Int fails E,
  transition_cost: fn(Candidate, Candidate) -> Int? fails E,
) fails E {
  proved require @opened.has(target) and not has_run_out(@opened.get(target))

  claim @has_trellis_of(old self)
  claim if succeeds { has_advanced(@opened.get(target), (old @opened).get(target)) }

  claim if (old self).is_priced_by(transition_cost) { @is_priced_by(transition_cost) }
  claim if (old self).is_right_for(candidate_cost, transition_cost) { prices_changed never called }

  spec start = @opened.get(target)
  var waiting = List<Node>(), node = target
  while node.position > 0 {
    invariant @has_trellis_of(old self) and identical(@opened.get(target), start)
    invariant is_chain(waiting + [node], target, @opened)
    invariant if (old self).is_priced_by(transition_cost) { @is_priced_by(transition_cost) }
    decreases node.position

    spec earlier = @opened
    proof chain_end(waiting, node, target, earlier)
    if not @opened.has(node) { @open(node, candidate_cost, transition_cost) }
    proof chain_is_kept(waiting + [node], target, earlier, @opened)
    proof chain_end(waiting, node, target, @opened)
    if @ways_of(node).is_exhausted() { break }
    last = @ways_of(node).last()
    proof chain_grows(
      waiting,
      node,
      Node { position: node.position - 1, place: last.parent },
      target,
      @opened,
    )
    waiting.push(node)
    node = Node { position: node.position - 1, place: last.parent }
    proof if @is_right_for(candidate_cost, transition_cost) {
      costs_have_room(self, candidate_cost, transition_cost)
    }

    if @successor(node, last) is not none { break }
  }

  proof chain_end(waiting, node, target, @opened)
  prove waiting.size > 0 and is_ready(waiting[waiting.size - 1], @opened)
  for at, each_node in reverse waiting {
    invariant @has_trellis_of(old self) and is_chain(waiting[..at], target, @opened)
    invariant if (old self).is_priced_by(transition_cost) { @is_priced_by(transition_cost) }
    invariant if at > 0 {
      is_ready(waiting[at - 1], @opened) and identical(@opened.get(target), start)
    } else {
      has_advanced(@opened.get(target), start)
    }

    spec earlier = @opened
    proof if @is_right_for(candidate_cost, transition_cost) {
      costs_have_room(self, candidate_cost, transition_cost)
    }

    @advance(each_node)
    prove waiting[..at + 1] == waiting[..at] + [each_node]
    proof chain_unwinds(waiting[..at], each_node, target, earlier, @opened)
  }
}

// Returns the cost of taking the same step from the parent's next path, if that has been found.
fn Ranking.successor(self, parent: Node, way: Way) -> i128? {
  spec entry = @opened.get(parent)

  claim if result is some(cost) {
    way.rank + 1 < found_count(entry)
      and cost == way.cost + extra(entry, way.rank + 1) - extra(entry, way.rank)
      and way.cost <= cost
  } else {
    way.rank + 1 >= found_count(entry)
  }

  claim if have_room(@opened) and trellis.is_sum_of(1 << 58, way.cost) {
    prices_changed never called
  }

  found = (try @opened.get(parent)).found
  dearer_by =
    (try found.get(way.rank + 1)).cost.checked_sub(found[way.rank].cost) else prices_changed()
  way.cost.checked_add(dearer_by) else prices_changed()
}

// With one price for each candidate and transition, a reachable node's first way is the one in its
// cell, and a way's cost is that of a real path, which can't overflow.
pub fn prices_changed() -> never {
  panic("a pricing function gave two different answers to one question")
}

// Finds a node's next way, once its last way's parent has found its own next one or has run out.
fn Ranking.advance(edit self, node: Node) {
  proved require is_ready(node, @opened)

  claim @has_trellis_of(old self) and differ_only_at(@opened, old @opened, node)
  claim has_advanced(@opened.get(node), (old @opened).get(node))
  claim if have_room(old @opened) { prices_changed never called }

  spec earlier = @opened
  before = node.position - 1
  last = @ways_of(node).last()
  successor = @successor(Node { position: before, place: last.parent }, last)
  parents = @positions[before]
  @ways_of(node).advance(successor, parents)
  proof if earlier.get(node) is some(was) and @opened.get(node) is some(now) {
    successor_is_fed(now, was, successor, node, earlier)
    still_fed(earlier, @opened, node)
  }
}

// Returns the place at each position of the path that takes this way into the end.
internal fn Ranking.places_along(self, last: Way) -> List<Size> {
  proved require @has_path(@positions.size - 1, last.parent, last.rank)

  claim result.size == @positions.size and @whole_path(last).size == @positions.size
  claim every at, place in result {
    place < @positions[at].size and identical(@positions[at][place], @whole_path(last)[at])
  }

  spec whole = @whole_path(last)
  var places = List<Size>(), place = last.parent, rank = last.rank
  proof path_size(self, @positions.size - 1, place, rank)
  for position in reverse 0..@positions.size {
    invariant places.size == @positions.size - position
    invariant if position > 0 {
      @has_path(position - 1, place, rank)
        and identical(@path(position - 1, place, rank), whole[..position])
    }

    invariant every back, picked in places {
      at = @positions.size - 1 - back
      picked < @positions[at].size and identical(@positions[at][picked], whole[at])
    }

    proof path_unfolds(self, position, place, rank)
    places.push(place)
    if rank == 0 {
      place = trellis.parent_of(@columns[position], place)
    } else {
      way = @ways_of(Node { position, place }).found[rank]
      (place, rank) = (way.parent, way.rank)
    }
  }

  places.reverse()
  places
}
