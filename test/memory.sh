#!/bin/sh
# Checks README.md's figures for memory against the peaks that bench/memory.stet measures.
set -eu

folder=$(mktemp -d)
trap 'rm -rf "$folder"' EXIT
stet build bench/memory.stet -o "$folder/peak" > /dev/null
code=0

# compare WHAT MEASURED DOCUMENTED
compare() {
  echo "$1: $2 bytes, where README.md gives $3"
  if [ $((4 * $2)) -gt $((5 * $3)) ]; then
    echo "over a quarter more memory than is documented: $1" >&2
    code=1
  fi
}

# further_paths WAY LENGTH WIDTH COUNT
further_paths() {
  first=$("$folder/peak" "$1" "$2" "$3" 1)
  all=$("$folder/peak" "$@")
  compare "$*" $((all - first)) $((($4 - 1) * $2 * $3 * 50))
}

# pending LENGTH WIDTH
pending() {
  held=$("$folder/peak" limited "$1" "$2" 0)
  compare "limited $*" "$held" $(($1 * $2 * (60 + $2 * 16)))
}

further_paths ranked 1000000 1 2
further_paths ranked 1000000 2 2
further_paths ranked 1000 100 2
pending 1000000 2
pending 1000 100

# A list or a map has the most spare room just after it has doubled, so these lengths and widths are
# just past a power of two.
for width in 1 2 3 5 9 17 33 65 129; do
  length=$((131072 / (width > 1 ? width - 1 : 1) + 2))
  for way in ranked dense; do
    for count in 2 5; do further_paths $way $length $width $count; done
  done

  # A position with one candidate is never left pending.
  if [ $width -gt 1 ]; then pending $length $width; fi
done

exit $code
