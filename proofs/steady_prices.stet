// Why `prices_changed` is never called, if each transition has one price.

part of ranking

// Each cell's step is still allowed, and no way into it is far cheaper than its total.
pub spec fn Ranking.is_steady<Candidate: Equal, E>(
  self,
  transition_cost: fn(Candidate, Candidate) -> Int? fails E,
) -> Bool {
  is_steady(@positions, @columns, transition_cost)
}

spec fn is_steady<Candidate, E>(
  positions: [List<Candidate>],
  columns: [Column],
  transition_cost: fn(Candidate, Candidate) -> Int? fails E,
) -> Bool {
  every node: Node {
    if 0 < node.position < columns.size
        and columns[node.position].get(node.index) is some(some(cell)) {
      step_into(node, cell.parent, positions, transition_cost) is not none
        and every parent, entry in columns[node.position - 1] {
          if entry is some(before)
              and step_into(node, parent, positions, transition_cost) is some(step) {
            cell.total <= before.total + step + (1 << 63)
          }
        }
    }
  }
}

pub proof fn trellis_is_steady<Candidate: Equal, E>(
  ranking: Ranking<Candidate>,
  candidate_cost: fn(Candidate) -> Int fails E,
  transition_cost: fn(Candidate, Candidate) -> Int? fails E,
) {
  require trellis.is_trellis(ranking.columns, ranking.positions, candidate_cost, transition_cost)

  claim ranking.is_steady(transition_cost)
}

proof fn some_first_is_left<Candidate: Equal, E>(
  ranking: Ranking<Candidate>,
  node: Node,
  firsts: [Way?],
  transition_cost: fn(Candidate, Candidate) -> Int? fails E,
) {
  require ranking.is_steady(transition_cost), is_inner(node, ranking.columns)
  require are_firsts(firsts, node, ranking.positions, ranking.columns, transition_cost)
  require firsts.size == ranking.columns[node.position - 1].size

  claim any first in firsts { first is not none }
}

spec fn have_room(opened: Map<Node, Ways>) -> Bool {
  every node: Node {
    if opened.get(node) is some(entry) {
      every way in entry.found { trellis.is_sum_of(1 << 58, way.cost) }
    }
  }
}

proof fn cost_has_room<Candidate: Equal, E>(
  ranking: Ranking<Candidate>,
  node: Node,
  entry: Ways,
  way: Way,
  transition_cost: fn(Candidate, Candidate) -> Int? fails E,
) {
  require ranking.is_priced_by(transition_cost), ranking.is_steady(transition_cost)
  require identical(ranking.opened.get(node), entry), is_real(way, entry, node, ranking.opened)
  decreases node.position

  claim trellis.is_sum_of(2 * node.position + 1, way.cost)

  parent = Node { position: node.position - 1, index: way.parent }
  prove are_firsts(entry.firsts, node, ranking.positions, ranking.columns, transition_cost)
  if ranking.opened.get(parent) is some(source) {
    prove fits(source, parent, ranking.positions, ranking.columns)
    prove are_firsts(source.firsts, parent, ranking.positions, ranking.columns, transition_cost)
    prove ranking.columns[parent.position][parent.index] is some(cell)
      and cell.total <= source.found[0].cost + (1 << 63)
    cost_has_room(ranking, parent, source, source.found[way.rank], transition_cost)
  }
}

proof fn costs_have_room<Candidate: Equal, E>(
  ranking: Ranking<Candidate>,
  transition_cost: fn(Candidate, Candidate) -> Int? fails E,
) {
  require ranking.is_priced_by(transition_cost), ranking.is_steady(transition_cost)

  claim have_room(ranking.opened)

  prove every node: Node {
    if ranking.opened.get(node) is some(entry) {
      every way in entry.found { trellis.is_sum_of(1 << 58, way.cost) }
    }
  } by {
    if ranking.opened.get(node) is some(entry) {
      prove every way in entry.found { trellis.is_sum_of(1 << 58, way.cost) } by {
        cost_has_room(ranking, node, entry, way, transition_cost)
      }
    }
  }
}
