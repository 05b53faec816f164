// Why `prices_changed` is never called, if each candidate and transition has one price.

part of ranking

// The functions still give the prices that the columns were made from.
pub spec fn Ranking.is_steady<Candidate: Equal, E>(
  self,
  candidate_cost: fn(Candidate) -> Int fails E,
  transition_cost: fn(Candidate, Candidate) -> Int? fails E,
) -> Bool {
  trellis.is_trellis(@columns, @positions, candidate_cost, transition_cost)
}

proof fn some_first_is_left<Candidate: Equal, E>(
  ranking: Ranking<Candidate>,
  node: Node,
  firsts: [Way?],
  candidate_cost: fn(Candidate) -> Int fails E,
  transition_cost: fn(Candidate, Candidate) -> Int? fails E,
) {
  require ranking.is_steady(candidate_cost, transition_cost), is_inner(node, ranking.columns)
  require are_firsts(firsts, node, ranking.positions, ranking.columns, transition_cost)
  require firsts.size == ranking.columns[node.position - 1].size

  claim any first in firsts { first is not none }
}

spec fn have_room(opened: Map<Node, Ways>) -> Bool {
  every node: Node {
    if opened.get(node) is some(entry) {
      every way in entry.found { trellis.is_sum_of(1 << 58, way.cost) }
    }
  }
}

proof fn cost_has_room<Candidate: Equal, E>(
  ranking: Ranking<Candidate>,
  node: Node,
  entry: Ways,
  way: Way,
  candidate_cost: fn(Candidate) -> Int fails E,
  transition_cost: fn(Candidate, Candidate) -> Int? fails E,
) {
  require ranking.is_right_for(candidate_cost, transition_cost)
  require identical(ranking.opened.get(node), entry), is_real(way, entry, node, ranking.opened)
  decreases node.position

  claim trellis.is_sum_of(2 * node.position + 1, way.cost)

  parent = Node { position: node.position - 1, place: way.parent }
  prove are_firsts(entry.firsts, node, ranking.positions, ranking.columns, transition_cost)
  if ranking.opened.get(parent) is some(source) {
    prove fits(source, parent, ranking.positions, ranking.columns)
    cost_has_room(ranking, parent, source, source.found[way.rank], candidate_cost, transition_cost)
  }
}

proof fn costs_have_room<Candidate: Equal, E>(
  ranking: Ranking<Candidate>,
  candidate_cost: fn(Candidate) -> Int fails E,
  transition_cost: fn(Candidate, Candidate) -> Int? fails E,
) {
  require ranking.is_right_for(candidate_cost, transition_cost)

  claim have_room(ranking.opened)

  prove every node: Node {
    if ranking.opened.get(node) is some(entry) {
      every way in entry.found { trellis.is_sum_of(1 << 58, way.cost) }
    }
  } by {
    if ranking.opened.get(node) is some(entry) {
      prove every way in entry.found { trellis.is_sum_of(1 << 58, way.cost) } by {
        cost_has_room(ranking, node, entry, way, candidate_cost, transition_cost)
      }
    }
  }
}
