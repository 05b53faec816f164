// Prices of transitions between numbers, which tests/, test/ and bench/ share.

// A candidate may only follow itself, so the paths disagree until just one of them is left.
pub fn only_same(before: Int, after: Int) -> Int? {
  if before == after { 0 } else { none }
}

pub fn only_rising(before: Int, after: Int) -> Int? {
  if before < after { 0 } else { none }
}

pub fn distance(before: Int, after: Int) -> Int? { (after - before).abs() }
