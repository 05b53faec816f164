// Why numbering a stream's candidates makes no difference to its paths.

part of proved

spec fn is_untagged<Candidate>(
  plain: [List<Candidate>],
  tagged: [List<Offered<Candidate>>],
) -> Bool {
  plain.size == tagged.size and every at in 0..plain.size {
    plain[at].size == tagged[at].size and every place in 0..plain[at].size {
      identical(plain[at][place], tagged[at][place].candidate)
    }
  }
}

proof fn walks_are_untagged<Candidate>(
  plain: [List<Candidate>],
  tagged: [List<Offered<Candidate>>],
  columns: [Column],
  count: Int,
) {
  require is_untagged(plain, tagged)

  claim every place: Size {
    identical(
      trellis.walk_back(plain, columns, count, place),
      trellis.walk_back(tagged, columns, count, place).map(offered => offered.candidate),
    )
  }

  if count > 0 { walks_are_untagged(plain, tagged, columns, count - 1) }
}

proof fn reachable_step<Candidate, E>(
  pushes: [List<Candidate>],
  push: Int,
  earlier: [List<Offered<Candidate>>],
  offers: [Offered<Candidate>],
  transition_cost: fn(Offered<Candidate>, Offered<Candidate>) -> Int? fails E,
) {
  spec next = reachable(pushes, push + 1, transition_cost)

  require 0 <= push < pushes.size, identical(offers, numbered(push, pushes[push]))
  require identical(earlier, reachable(pushes, push, transition_cost))

  claim if rules.has_allowed(earlier + [offers], transition_cost) {
    identical(next, earlier + [offers])
  } else {
    identical(next, earlier)
  }
}
