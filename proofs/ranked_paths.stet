// Why the ways into a node stand for its cheapest paths, if each transition has one price.

part of ranking

// The price of the step into a node from one of its parents.
spec fn step_into<Candidate, E>(
  node: Node,
  parent: Int,
  positions: [List<Candidate>],
  transition_cost: fn(Candidate, Candidate) -> Int? fails E,
) -> Int? {
  if node.position >= positions.size { return 0 }
  if node.position == 0 or node.place >= positions[node.position].size { return none }
  if not (0 <= parent < positions[node.position - 1].size) { return none }
  rules.step(
    positions[node.position - 1][parent],
    positions[node.position][node.place],
    transition_cost,
  )
}

// These are the cheapest ways into the node through each of its first parents.
spec fn are_firsts<Candidate, E>(
  firsts: [Way?],
  node: Node,
  positions: [List<Candidate>],
  columns: [Column],
  transition_cost: fn(Candidate, Candidate) -> Int? fails E,
) -> Bool {
  0 < node.position <= columns.size
    and firsts.size <= columns[node.position - 1].size
    and every parent, first in firsts {
      if columns[node.position - 1][parent] is some(cell)
          and step_into(node, parent, positions, transition_cost) is some(step) {
        first is some(way) and way.cost == cell.total + step
      } else {
        first is none
      }
    }
}

pub spec fn Ranking.is_priced_by<Candidate: Equal, E>(
  self,
  transition_cost: fn(Candidate, Candidate) -> Int? fails E,
) -> Bool {
  every node: Node {
    if @opened.get(node) is some(entry) {
      are_firsts(entry.firsts, node, @positions, @columns, transition_cost)
    }
  }
}

pub spec fn Ranking.is_right_for<Candidate: Equal, E>(
  self,
  candidate_cost: fn(Candidate) -> Int fails E,
  transition_cost: fn(Candidate, Candidate) -> Int? fails E,
) -> Bool {
  @is_steady(candidate_cost, transition_cost) and @is_priced_by(transition_cost)
}

// The choices of the path of this rank into a candidate, up to and including that one.
pub spec fn Ranking.path(self, position: Int, place: Int, rank: Int) -> [Candidate] {
  if rank <= 0 {
    return trellis.walk_back(@positions, @columns, position + 1, place)
  }

  if not (0 <= position < @positions.size and 0 <= place < @positions[position].size) { return [] }
  entry = entry_at(@opened, position, place) else return []
  way = entry.found.get(rank) else return []
  @path(position - 1, way.parent, way.rank) + [@positions[position][place]]
}

// The candidate is reachable, and has found a path of this rank.
pub spec fn Ranking.has_path(self, position: Int, place: Int, rank: Int) -> Bool {
  0 <= position < @columns.size
    and trellis.has_cell(@columns[position], place)
    and 0 <= rank < found_count(entry_at(@opened, position, place))
}

// The place and the rank that a path has at the position before.
spec fn Ranking.step_back(self, position: Int, place: Int, rank: Int) -> (Int, Int) {
  if not @has_path(position, place, rank) { return (0, 0) }
  if rank > 0 and entry_at(@opened, position, place) is some(entry) {
    return (entry.found[rank].parent, entry.found[rank].rank)
  }

  (@columns[position][place]?.parent else 0, 0)
}

proof fn path_unfolds<Candidate: Equal>(
  ranking: Ranking<Candidate>,
  position: Int,
  place: Int,
  rank: Int,
) {
  spec back = ranking.step_back(position, place, rank)

  require ranking.has_path(position, place, rank)

  claim if position > 0 { ranking.has_path(position - 1, back.0, back.1) }
  claim identical(
    ranking.path(position, place, rank),
    ranking.path(position - 1, back.0, back.1) + [ranking.positions[position][place]],
  )
}

proof fn path_size<Candidate: Equal>(
  ranking: Ranking<Candidate>,
  position: Int,
  place: Int,
  rank: Int,
) {
  require ranking.has_path(position, place, rank)
  decreases position

  claim ranking.path(position, place, rank).size == position + 1

  back = ranking.step_back(position, place, rank)
  if position > 0 { path_size(ranking, position - 1, back.0, back.1) }
}

// The choices before a node, on the path that takes this way into it.
spec fn Ranking.path_before(self, node: Node, way: Way) -> [Candidate] {
  @path(node.position - 1, way.parent, way.rank)
}

// A candidate's first way is the one in its cell, so each of its paths ends with one of its ways.
proof fn paths_take_ways<Candidate: Equal, E>(
  ranking: Ranking<Candidate>,
  node: Node,
  entry: Ways,
  candidate_cost: fn(Candidate) -> Int fails E,
  transition_cost: fn(Candidate, Candidate) -> Int? fails E,
) {
  spec candidate = ranking.positions[node.position][node.place]
  spec first = entry.found[0]

  require ranking.is_right_for(candidate_cost, transition_cost)
  require identical(ranking.opened.get(node), entry), node.position < ranking.positions.size

  claim ranking.columns[node.position][node.place] is some(cell)
    and cell.parent == first.parent
    and cell.total == first.cost + rules.price(candidate, candidate_cost)
  claim every rank, way in entry.found {
    identical(
      ranking.path(node.position, node.place, rank),
      ranking.path_before(node, way) + [candidate],
    )
  }

  prove fits(entry, node, ranking.positions, ranking.columns)
  prove are_firsts(entry.firsts, node, ranking.positions, ranking.columns, transition_cost)
  prove trellis.is_cell(
    ranking.columns[node.position][node.place],
    ranking.positions[node.position - 1],
    ranking.columns[node.position - 1],
    candidate,
    candidate_cost,
    transition_cost,
  )
}

// Each path that a reachable candidate has found is allowed, and costs what its way says.
proof fn path_is_real<Candidate: Equal, E>(
  ranking: Ranking<Candidate>,
  position: Int,
  place: Int,
  rank: Int,
  candidate_cost: fn(Candidate) -> Int fails E,
  transition_cost: fn(Candidate, Candidate) -> Int? fails E,
) {
  spec choices = ranking.path(position, place, rank)
  spec source = entry_at(ranking.opened, position, place)

  require ranking.is_right_for(candidate_cost, transition_cost)
  require 0 <= position < ranking.columns.size, trellis.has_cell(ranking.columns[position], place)
  require 0 <= rank < found_count(source)
  decreases position

  claim choices.size == position + 1
    and identical(choices[position], ranking.positions[position][place])
  claim rules.is_allowed(ranking.positions, choices, transition_cost)
  claim ranking.columns[position][place] is some(cell)
    and cell.total + extra(source, rank) == rules.cost_of(choices, candidate_cost, transition_cost)

  if rank > 0 and source is some(entry) {
    node = Node { position, place }
    way = entry.found[rank]
    paths_take_ways(ranking, node, entry, candidate_cost, transition_cost)
    prove is_real(way, entry, node, ranking.opened)
    prove are_firsts(entry.firsts, node, ranking.positions, ranking.columns, transition_cost)
    path_is_real(ranking, position - 1, way.parent, way.rank, candidate_cost, transition_cost)
  } else {
    trellis.walk_is_real(
      ranking.positions,
      ranking.columns,
      position + 1,
      place,
      candidate_cost,
      transition_cost,
    )
  }
}

// The path that takes one of a node's ways is allowed, and costs what that way says.
proof fn way_is_real<Candidate: Equal, E>(
  ranking: Ranking<Candidate>,
  node: Node,
  entry: Ways,
  way: Way,
  candidate_cost: fn(Candidate) -> Int fails E,
  transition_cost: fn(Candidate, Candidate) -> Int? fails E,
) {
  spec choices = ranking.path_before(node, way)
  spec before = node.position - 1

  require ranking.is_right_for(candidate_cost, transition_cost)
  require identical(ranking.opened.get(node), entry), is_real(way, entry, node, ranking.opened)

  claim choices.size == node.position
    and identical(choices[before], ranking.positions[before][way.parent])
  claim rules.is_allowed(ranking.positions, choices, transition_cost)
  claim step_into(node, way.parent, ranking.positions, transition_cost) is some(step)
    and way.cost == rules.cost_of(choices, candidate_cost, transition_cost) + step

  path_is_real(ranking, before, way.parent, way.rank, candidate_cost, transition_cost)
}

// Two of a node's ways never have the same choices.
proof fn paths_differ<Candidate: Equal, E>(
  ranking: Ranking<Candidate>,
  node: Node,
  entry: Ways,
  a: Int,
  b: Int,
  candidate_cost: fn(Candidate) -> Int fails E,
  transition_cost: fn(Candidate, Candidate) -> Int? fails E,
) {
  require ranking.is_right_for(candidate_cost, transition_cost)
  require identical(ranking.opened.get(node), entry)
  require 0 <= a < entry.found.size, 0 <= b < entry.found.size, a != b
  decreases node.position

  claim ranking.path_before(node, entry.found[a]) != ranking.path_before(node, entry.found[b])

  one = entry.found[a]
  other = entry.found[b]
  prove is_real(one, entry, node, ranking.opened) and is_real(other, entry, node, ranking.opened)
  parent = Node { position: node.position - 1, place: one.parent }

  // Ways through different parents end in unequal candidates, since a node takes one of each.
  if one.parent == other.parent and ranking.opened.get(parent) is some(source) {
    paths_take_ways(ranking, parent, source, candidate_cost, transition_cost)
    paths_differ(ranking, parent, source, one.rank, other.rank, candidate_cost, transition_cost)
  }
}

// The choices are those of a way that the node has found. Or else it may have more ways, and they
// cost no less than its last.
spec fn Ranking.accounts_for(
  self,
  node: Node,
  entry: Ways,
  choices: [Candidate],
  cost: Int,
) -> Bool {
  opaque

  (any way in entry.found { identical(choices, @path_before(node, way)) })
    or (not entry.is_exhausted() and entry.last().cost <= cost)
}

// The same, of the paths into a candidate, which may not have been opened.
spec fn Ranking.covers(
  self,
  position: Int,
  place: Int,
  choices: [Candidate],
  extra_cost: Int,
) -> Bool {
  opaque

  source = entry_at(@opened, position, place)
  (any rank in 0..found_count(source) { identical(choices, @path(position, place, rank)) })
    or (position > 0
      and not has_run_out(source)
      and extra(source, found_count(source) - 1) <= extra_cost)
}

// A node accounts for whatever its parent does.
proof fn way_is_not_missed<Candidate: Equal, E>(
  ranking: Ranking<Candidate>,
  node: Node,
  entry: Ways,
  parent: Size,
  choices: [Candidate],
  cost: Int,
  candidate_cost: fn(Candidate) -> Int fails E,
  transition_cost: fn(Candidate, Candidate) -> Int? fails E,
) {
  spec before = node.position - 1
  spec source = entry_at(ranking.opened, before, parent)

  require ranking.is_right_for(candidate_cost, transition_cost)
  require identical(ranking.opened.get(node), entry),
    parent < entry.firsts.size,
    not entry.repeats[parent]
  require entry.firsts[parent] is some(first)
    and ranking.covers(before, parent, choices, cost - first.cost)
  require step_into(node, parent, ranking.positions, transition_cost) is some(step)
    and cost == rules.cost_of(choices, candidate_cost, transition_cost) + step

  claim ranking.accounts_for(node, entry, choices, cost)

  prove is_fed(entry, node, ranking.opened)
    and fits(entry, node, ranking.positions, ranking.columns)
  if range_list(0, found_count(source))
        .first_where(at => identical(choices, ranking.path(before, parent, at)))
      is some(rank) {
    if rank < entry.slots[parent].size {
      prove identical(choices, ranking.path_before(node, entry.found[entry.slots[parent][rank]]))
    } else {
      path_is_real(ranking, before, parent, rank, candidate_cost, transition_cost)
      prove entry.frontier.heads[parent] is some(head)
        and extra(source, head.rank) <= extra(source, rank)
    }
  }
}

// A node accounts for every allowed sequence that can step into it.
proof fn nothing_is_missed<Candidate: Equal, E>(
  ranking: Ranking<Candidate>,
  node: Node,
  entry: Ways,
  choices: [Candidate],
  cost: Int,
  candidate_cost: fn(Candidate) -> Int fails E,
  transition_cost: fn(Candidate, Candidate) -> Int? fails E,
) {
  spec before = node.position - 1
  spec positions = ranking.positions

  require ranking.is_right_for(candidate_cost, transition_cost)
  require identical(ranking.opened.get(node), entry)
  require choices.size == node.position, rules.is_allowed(positions, choices, transition_cost)
  require if node.position == positions.size {
    cost == rules.cost_of(choices, candidate_cost, transition_cost)
  } else {
    rules.step(choices[before], positions[node.position][node.place], transition_cost) is some(step)
      and cost == rules.cost_of(choices, candidate_cost, transition_cost) + step
  }

  decreases node.position

  claim ranking.accounts_for(node, entry, choices, cost)

  prove fits(entry, node, positions, ranking.columns)
  prove are_firsts(entry.firsts, node, positions, ranking.columns, transition_cost)
  trellis.nothing_is_cheaper(positions, ranking.columns, choices, candidate_cost, transition_cost)

  // Some copy of the last choice wasn't skipped.
  prove any at, candidate in positions[before] {
    candidate == choices[before] and not entry.repeats[at]
  }

  if range_list(0, positions[before].size)
          .first_where(at => positions[before][at] == choices[before] and not entry.repeats[at])
        is some(place)
      and ranking.columns[before][place] is some(cell) {
    parent = Node { position: before, place }
    so_far = rules.cost_of(choices, candidate_cost, transition_cost)
    prove identical(positions[before][place], choices[before]) and not entry.repeats[place]
    prove ranking.covers(before, place, choices, so_far - cell.total) by {
      if ranking.opened.get(parent) is some(source) {
        arrival = so_far - rules.price(choices[before], candidate_cost)
        nothing_is_missed(
          ranking,
          parent,
          source,
          choices[..before],
          arrival,
          candidate_cost,
          transition_cost,
        )
        paths_take_ways(ranking, parent, source, candidate_cost, transition_cost)
      } else if before == 0 {
        prove identical(choices, ranking.path(0, place, 0))
      }
    }

    way_is_not_missed(ranking, node, entry, place, choices, cost, candidate_cost, transition_cost)
  }
}

// The ways that a search found stand for different allowed sequences, and none that it left out is
// cheaper.
pub proof fn found_are_cheapest<Candidate: Equal, E>(
  ranking: Ranking<Candidate>,
  found: [Way],
  count: Int,
  candidate_cost: fn(Candidate) -> Int fails E,
  transition_cost: fn(Candidate, Candidate) -> Int? fails E,
) {
  spec positions = ranking.positions

  require ranking.is_right_for(candidate_cost, transition_cost), ranking.has_found(found, count)

  claim every way in found {
    ranking.whole_path(way).size == positions.size
      and rules.is_allowed(positions, ranking.whole_path(way), transition_cost)
      and way.cost == rules.cost_of(ranking.whole_path(way), candidate_cost, transition_cost)
  } by {
    end = Node { position: positions.size, place: 0 }
    if ranking.opened.get(end) is some(entry) {
      way_is_real(ranking, end, entry, way, candidate_cost, transition_cost)
    }
  }

  claim every later in 0..found.size {
    every earlier in 0..later {
      found[earlier].cost <= found[later].cost
        and ranking.whole_path(found[earlier]) != ranking.whole_path(found[later])
    }
  } by {
    end = Node { position: positions.size, place: 0 }
    if ranking.opened.get(end) is some(entry) {
      paths_differ(ranking, end, entry, earlier, later, candidate_cost, transition_cost)
    }
  }

  claim every other: List<Candidate> {
    if other.size == positions.size and rules.is_allowed(positions, other, transition_cost) {
      (any way in found { identical(other, ranking.whole_path(way)) })
        or (found.size == count and every way in found {
          way.cost <= rules.cost_of(other, candidate_cost, transition_cost)
        })
    }
  } by {
    end = Node { position: positions.size, place: 0 }
    if ranking.opened.get(end) is some(entry) {
      cost = rules.cost_of(other, candidate_cost, transition_cost)
      nothing_is_missed(ranking, end, entry, other, cost, candidate_cost, transition_cost)
    }
  }
}

// The first way into the end comes from the first of the cheapest last cells.
pub proof fn first_is_answer<Candidate: Equal, E>(
  ranking: Ranking<Candidate>,
  found: [Way],
  count: Int,
  candidate_cost: fn(Candidate) -> Int fails E,
  transition_cost: fn(Candidate, Candidate) -> Int? fails E,
) {
  require ranking.is_right_for(candidate_cost, transition_cost), ranking.has_found(found, count)

  claim found.size > 0
    and trellis.is_the_answer(
      ranking.whole_path(found[0]),
      found[0].cost,
      ranking.positions,
      candidate_cost,
      transition_cost,
    )

  end = Node { position: ranking.positions.size, place: 0 }
  if ranking.opened.get(end) is some(entry) {
    prove trellis.is_cheapest_end(
      trellis.Cell { total: found[0].cost, parent: found[0].parent },
      ranking.columns[end.position - 1],
    )
    trellis.answer_is_best(
      ranking.whole_path(found[0]),
      found[0].cost,
      ranking.positions,
      ranking.columns,
      candidate_cost,
      transition_cost,
    )
  }
}

// The choices of the path that takes this way into the end.
pub spec fn Ranking.whole_path(self, way: Way) -> [Candidate] {
  @path(@positions.size - 1, way.parent, way.rank)
}
