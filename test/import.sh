#!/bin/sh
# Imports the library into fresh projects, as README.md says, and proves, releases and runs each.
# The library's own proofs can pass while theirs fail.
set -eu

library=$(cd "$(dirname "$0")/.." && pwd)

# Makes a project whose only code is read from the standard input, and releases it.
release() (
  stet new "$1" tool < /dev/null > /dev/null
  cd "$1"
  rm -r src/* test
  cat > src/main.stet
  cp "$library/examples/fleet.json" src/
  stet add "$library" coop/mileage > /dev/null
  stet prove
  expect_nothing_to_prove
  stet release
)

# A proof that the library leaves to its importers may pass today, and fail after any edit here.
expect_nothing_to_prove() {
  stet prove --json > ../proved.json
  grep -qF '"all_claims":[]' ../proved.json || {
    echo "the library leaves claims for an importer to prove: $(cat ../proved.json)"
    exit 1
  }
}

# Prints a program that reads the example fleet. The rest of its main is on the standard input.
program() {
  cat <<'END'
import json
import coop/mileage { Fleet }
import time { Date }

const example: Str = embed "fleet.json"
const new_year = Date { year: 2026, month: 1, day: 1 }

fn example_fleet() -> Fleet { json.decode_strict<Fleet>(example) }

fn main() {
END
  cat
  echo '}'
}

# Runs a project's release, which has to print just these lines.
expect_lines() {
  name=$1
  shift
  "$name/out/main" > printed
  printf '%s\n' "$@" | diff - printed
}

sed 's|^import mileage|import coop/mileage|' "$library/examples/demo.stet" | release demo
expect_lines demo \
  'TX-101: 1312.50 now, then 387.50 a month' \
  'TX-102: -562.50 now, then 262.50 a month' \
  'TX-103: 582.31 now, then 338.81 a month'

program <<'END' | release review
  for finding in example_fleet().review(new_year) {
    rewrite = finding.repricing?.rewrite else continue
    Console.print("{finding.car} {rewrite.catch_up}")
  }
END
expect_lines review 'TX-101 1137.50' 'TX-102 -487.50'

program <<'END' | release hold
  var taxis = example_fleet()
  for finding in taxis.settle(new_year, held: ["TX-102"]) {
    rewrite = finding.repricing?.rewrite else continue
    Console.print("{finding.car} {rewrite.catch_up}")
  }
END
expect_lines hold 'TX-101 1868.75'

program <<'END' | release close
  var taxis = example_fleet()
  _ = taxis.settle(new_year)
  for car in ["TX-102", "TX-101"] {
    statement = taxis.close(car, Date { year: 2026, month: 3, day: 15 }, new_year)
    Console.print("{statement.car} {statement.closing.figures.final_bill}")
  }
END
expect_lines close 'TX-102 -312.50' 'TX-101 -2042.50'

program <<'END' | release preview
  var taxis = example_fleet()
  _ = taxis.settle(new_year)
  statement = taxis.preview_close("TX-102", Date { year: 2026, month: 3, day: 15 }, new_year)
  Console.print("{statement.car} {statement.closing.figures.final_bill}")
END
expect_lines preview 'TX-102 -312.50'

# An importer only has to prove what it reaches, so this one makes every call that's offered.
program <<'END' | release every_call
  var taxis = example_fleet()
  _ = taxis.review(new_year)
  _ = taxis.settle(new_year)
  _ = (copy taxis).preview_close("TX-102", new_year, new_year)
  _ = taxis.close("TX-102", new_year, new_year)

  contract = taxis.contracts[0]
  plan = taxis.plans.get(contract.plan) else panic("the fleet was accepted")
  _ = (contract.end(), contract.current_charge(), contract.price())
  _ = (contract.agreed_km(), contract.pooled_km(), contract.matches_settled_price(plan))
  _ = (contract.term.end(), contract.term.days(), contract.term.months_left(new_year))
  _ = contract.band.allows(100_000, 104_000)
  _ = (plan.adjustment(24, 100_000, 146_000, 0), plan.service.times_due(24, 146_000))
END

(cd every_call && stet doc coop/mileage --quiet) > offered
calls=$(sed -n 's/^| pub fn \([A-Za-z]*\.\)\{0,1\}\([a-z_0-9]*\).*/\2/p' offered)
[ -n "$calls" ]
for call in $calls; do
  grep -q "\\b$call(" every_call/src/main.stet || { echo "every_call lacks $call"; exit 1; }
done
