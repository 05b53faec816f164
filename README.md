# viterbi

A Stet package that picks one candidate for each position of a sequence, at the lowest total cost.
