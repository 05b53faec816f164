// Picks one candidate for each position of a sequence, at the lowest total cost.

pub module
