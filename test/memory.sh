#!/bin/sh
# Checks README.md's figures for memory against the peaks that bench/memory.stet measures.
set -eu

folder=$(mktemp -d)
trap 'rm -rf "$folder"' EXIT
stet build bench/memory.stet -o "$folder/peak" > /dev/null
code=0

# compare WHAT MEASURED ROW LENGTH WIDTH, where ROW starts a row of README.md's table.
compare() {
  documented=$(awk -F '|' -v row="| $3" -v positions="$4" -v width="$5" '
    index($0, row) == 1 { printf "%.0f", positions * ($3 + width * ($4 + width * $5)) }' README.md)
  echo "$3, $1: $2 bytes, where README.md gives ${documented:?the row is missing}"
  if [ $((4 * $2)) -gt $((5 * documented)) ]; then
    echo "over a quarter more memory than is documented: $3, $1" >&2
    code=1
  fi
}

# paths WAY LENGTH WIDTH COUNT
paths() {
  first=$("$folder/peak" "$1" "$2" "$3" 1)
  all=$("$folder/peak" "$@")
  compare "$*" "$first" 'The first path' "$2" "$3"
  compare "$*" $(((all - first) / ($4 - 1))) 'Each further path' "$2" "$3"
}

# pending LENGTH WIDTH
pending() {
  held=$("$folder/peak" limited "$1" "$2" 0)
  settling=$("$folder/peak" limited "$1" "$2" 1)
  compare "$*" "$held" "What's pending" "$1" "$2"
  compare "$*" $((settling - held)) 'Forcing' "$1" "$2"
}

paths ranked 1000000 1 2
paths ranked 1000000 2 2
paths ranked 1000 100 2
pending 1000000 2
pending 1000 100

# A list or a map has the most spare room just after it has doubled, so these lengths and widths are
# just past a power of two.
for width in 1 2 3 5 9 17 33 65 129; do
  length=$((131072 / (width > 1 ? width - 1 : 1) + 2))
  for way in ranked dense; do
    for count in 2 5; do paths $way $length $width $count; done
  done

  # A position with one candidate is never left pending.
  if [ $width -gt 1 ]; then pending $length $width; fi
done

exit $code
