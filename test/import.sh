#!/bin/sh
# Imports the library into fresh projects, as README.md says, and proves, releases and runs each.
# The library's own proofs can pass while theirs fail.
set -eu

library=$(cd "$(dirname "$0")/.." && pwd)

# Makes a project whose only code is read from the standard input, and releases it.
release() (
  stet new "$1" tool < /dev/null > /dev/null
  cd "$1"
  rm -r src/* test
  cat > src/main.stet
  cp "$library/examples/fleet.json" src/
  stet add "$library" coop/mileage > /dev/null
  stet prove
  stet release
)

# Prints a program that reads the example fleet. The rest of its main is on the standard input.
program() {
  cat <<'END'
import json
import coop/mileage { Fleet }
import time { Date }

const example: Str = embed "fleet.json"
const new_year = Date { year: 2026, month: 1, day: 1 }

fn example_fleet() -> Fleet { json.decode_strict<Fleet>(example) }

fn main() {
END
  cat
  echo '}'
}

# Runs a project's release, which has to print just these lines.
expect_lines() {
  name=$1
  shift
  "$name/out/main" > printed
  printf '%s\n' "$@" | diff - printed
}

sed 's|^import mileage|import coop/mileage|' "$library/examples/demo.stet" | release demo
expect_lines demo \
  'TX-101: 1312.50 now, then 387.50 a month' \
  'TX-102: -562.50 now, then 262.50 a month' \
  'TX-103: 582.31 now, then 338.81 a month'

program <<'END' | release review
  for finding in example_fleet().review(new_year) {
    rewrite = finding.repricing?.rewrite else continue
    Console.print("{finding.car} {rewrite.catch_up}")
  }
END
expect_lines review 'TX-101 1137.50' 'TX-102 -487.50'

program <<'END' | release hold
  var taxis = example_fleet()
  for finding in taxis.settle(new_year, held: ["TX-102"]) {
    rewrite = finding.repricing?.rewrite else continue
    Console.print("{finding.car} {rewrite.catch_up}")
  }
END
expect_lines hold 'TX-101 1868.75'

program <<'END' | release close
  var taxis = example_fleet()
  _ = taxis.settle(new_year)
  for car in ["TX-102", "TX-101"] {
    statement = taxis.close(car, Date { year: 2026, month: 3, day: 15 }, new_year)
    Console.print("{statement.car} {statement.closing.figures.final_bill}")
  }
END
expect_lines close 'TX-102 -312.50' 'TX-101 -2042.50'

program <<'END' | release preview
  var taxis = example_fleet()
  _ = taxis.settle(new_year)
  statement = taxis.preview_close("TX-102", Date { year: 2026, month: 3, day: 15 }, new_year)
  Console.print("{statement.car} {statement.closing.figures.final_bill}")
END
expect_lines preview 'TX-102 -312.50'
