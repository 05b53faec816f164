#!/bin/sh
# Uses the package from a new project. Each check is a function, and writes its own src/main.stet.
set -eu

# Writes a program that makes each of the package's calls.
write_every_call() {
  cat > src/main.stet <<'END'
import me/viterbi { Decoder, LimitedDecoder, Unreachable }

fn price(note: F64) -> Int { note.to_int_clamped(0, 99) }

fn leap(before: F64, after: F64, edit calls: Int) -> Int? {
  calls += 1
  size = (after - before).abs()
  if size <= 5.0 { 2 * price(size) } else { none }
}

fn main() {
  positions: List<List<F64>> = [[1.0, 8.0], [9.0], [5.0, 9.0]]
  var calls = 0, decoder = Decoder<F64>.new()
  path = viterbi.best(positions, price, (a, b) => leap(a, b, edit calls))
  Console.print("{path.choices} costs {path.cost}")
  for other in viterbi.ranked(positions, 5, price, (a, b) => leap(a, b, edit calls)) {
    Console.print("{other.choices} costs {other.cost}")
  }

  for candidates in positions {
    Console.print("{decoder.push(candidates, price, (a, b) => leap(a, b, edit calls))}")
  }

  Console.print("{decoder.flush().choices}")
  words = "to two,a be".split(',').map(position => position.words().list())
  Console.print(viterbi.ranked(words, 2, word => word.size, (_, _) => 0)[1].choices.join(" "))

  var live = LimitedDecoder<F64>.new(1)
  notes: List<List<F64>> = [[1.0, 8.0], [2.0, 9.0], [12.0], [3.0, 4.0]]
  for candidates in notes {
    pushed = live.push(candidates, price, (a, b) => leap(a, b, edit calls)) catch Unreachable(_) {
      Console.print("skipped")
      continue
    }

    Console.print("{pushed.choices} {pushed.forced}")
  }

  _ = live.pick(0, 0) catch refusal { Console.print("{refusal}") }
  Console.print("{live.guess().choices}")
  Console.print("{live.pick(2, 1)}")
  Console.print("{live.settle(1)}")
  Console.print("{live.flush().total_cost}")

  var typed = Decoder<F64>.new()
  _ = typed.push([1.0, 8.0], price, (a, b) => leap(a, b, edit calls))
  _ = typed.push([2.0, 9.0], price, (a, b) => leap(a, b, edit calls))
  typed.drop_newest()
  Console.print("{typed.guess().choices}")
  Console.print("{typed.push([9.0, 10.0], price, (a, b) => leap(a, b, edit calls))}")
  typed.drop_newest() catch refusal { Console.print("{refusal}") }
  live.drop_newest() catch refusal { Console.print("{refusal}") }
}
END
}

# The proofs leave out floats and borrowed text as candidates, and pricing functions that have side
# effects.
other_candidates_and_functions_work() {
  write_every_call
  stet run src/main.stet > printed.txt
  diff - printed.txt <<'END'
[8, 9, 9] costs 28
[8, 9, 9] costs 28
[8, 9, 5] costs 32
[]
[8, 9]
[]
[9]
two a
[] false
[1, 2] true
skipped
[] false
that position isn't pending
[3]
[4]
[]
13
[1]
[8]
a choice that was emitted depends on the newest position
the sequence has no position to drop
END
}

# A `proved require` on a `pub` function would make every importer prove much of the package again.
importer_proves_nothing_again() {
  write_every_call
  stet prove -v > proved.txt 2>&1
  if grep 'deps/.*: proved' proved.txt; then
    echo "an importer has to prove the package's claims" >&2
    exit 1
  fi
}

# readme_block LANGUAGE NUMBER prints one of README.md's blocks in that language, counted from 1.
readme_block() {
  awk -v fence="\`\`\`$1" -v wanted="$2" '
    /^ *```/ { is_inside = $1 == fence && ++seen == wanted; next }
    is_inside' "$package/README.md"
}

# Apps copy README.md's examples, so each has to print just what the page says.
readme_examples_run() {
  count=$(grep -c '^ *```stet' "$package/README.md")
  for number in $(seq "$count"); do
    readme_block stet "$number" > src/main.stet
    stet run src/main.stet > printed.txt
    readme_block text "$number" | diff - printed.txt
  done
}

# If transition_cost forbids what it once allowed, ranked has to stop and say why.
changed_price_panics() {
  cat > src/main.stet <<'END'
import me/viterbi

fn main() {
  var calls = 0
  paths = viterbi.ranked([[1], [2]], 2, n => n, (_, _) => {
    calls += 1
    if calls == 1 { 0 } else { none }
  })

  Console.print("{paths.size}")
}
END

  if stet run src/main.stet > printed.txt 2>&1; then
    echo "a changed price went unnoticed" >&2
    exit 1
  fi

  grep -q 'two different answers to one question' printed.txt
}

# A negative limit or number to settle is the caller's mistake, and stops it at that line.
negative_count_panics() {
  cat > src/main.stet <<'END'
import me/viterbi { LimitedDecoder }

fn main() {
  numbers = Env.args().map(word => word.to_int() else panic("not a number"))
  var live = LimitedDecoder<Int>.new(numbers[0])
  Console.print("{live.settle(numbers[1])}")
}
END

  stet run src/main.stet -- 0 0 > printed.txt
  for mistake in 'limit -1 0 5' 'count 0 -1 6'; do
    set -- $mistake
    if stet run src/main.stet -- "$2" "$3" > printed.txt 2>&1; then
      echo "a negative $1 went unnoticed" >&2
      exit 1
    fi

    grep -q "Requires at src/main.stet:$4" printed.txt
  done
}

package=$(pwd)
project=$(mktemp -d)
trap 'rm -rf "$project"' EXIT
cd "$project"
stet new . tool empty > /dev/null
stet add "$package" me/viterbi > /dev/null

for check in \
  other_candidates_and_functions_work \
  importer_proves_nothing_again \
  readme_examples_run \
  changed_price_panics \
  negative_count_panics
do
  echo "$check"
  "$check"
done
