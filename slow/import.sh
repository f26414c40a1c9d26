#!/bin/sh
# Adds the package to an empty program, as a user would. That proves its guards again without
# proofs/found/, so it can fail where the gate passes. An importer's prover also knows less than the
# gate's does, so this then builds and releases programs there. Run it from the project's top.
set -e
package=$PWD
work=$(mktemp -d)
trap 'rm -rf "$work"' EXIT

stet new "$work/user" tool empty > /dev/null
cd "$work/user"
stet add "$package" local/usageshare > ../added.txt 2>&1 || { cat ../added.txt; exit 1; }
cat ../added.txt

# One panic is SortedMap's, at 2^48 entries. The others are for costs that are too large to add up.
grep -q '`local/usageshare` has 4 calls of `panic`\. ' ../added.txt

# Prints README.md's first or second block in this language, as in `block stet 1`.
block() {
  awk -v fence="\`\`\`$1" -v wanted="$2" '
    $0 == "```" { inside = 0 }
    inside { print }
    $0 == fence { inside = (++seen == wanted) }' "$package/README.md"
}

# A program that reads each slice's idle part builds with no warning.
{
  block stet 1 | sed '$d'
  echo '  for slice in report.slices { Console.print("{slice.idle().sum()}") }'
  echo '}'
} > src/main.stet
stet build > ../built.txt 2>&1 || { cat ../built.txt; exit 1; }
if grep -i warning ../built.txt; then exit 1; fi

# Each example is released with the careful line on top, and prints what README.md says.
for example in 1 2; do
  { printf 'must only panic explicitly\n\n'; block stet $example; } > src/main.stet
  stet release
  out/main > ../printed.txt
  block text $example | diff - ../printed.txt
done

# So is a program that adds up every other kind of figure.
sed 's|^import usageshare|import local/usageshare|' "$package/test/careful.stet" > src/main.stet
stet release
out/main

# One that rules out every panic can still show that its own costs fit. It can't be in test/, where
# its first line would cover the whole package.
cat > src/main.stet << 'END'
must not panic

import local/usageshare { Costs, Precise, PreciseCosts }

fn total(costs: Costs) -> Int {
  require Int.min_value() <= costs.usage + costs.standing + costs.peak <= Int.max_value()

  costs.sum()
}

fn doubled(billionths: u32) -> Precise {
  costs = PreciseCosts { usage: Precise { billionths } }
  costs.plus(costs).sum()
}

fn summed_twice(billionths: u32) -> Precise {
  costs = PreciseCosts { usage: Precise { billionths } }
  PreciseCosts { usage: costs.sum(), standing: costs.sum() }.sum()
}

fn checked_sum(costs: PreciseCosts) -> Precise? {
  both = try costs.usage.billionths.checked_add(costs.standing.billionths)
  _ = try both.checked_add(costs.peak.billionths)
  costs.sum()
}

fn main() -> u8 {
  if total(Costs { usage: 1, peak: 2 }) != 3 or doubled(4).billionths != 8 { return 1 }
  if summed_twice(4).billionths != 8 { return 2 }

  four = PreciseCosts { usage: Precise { billionths: 4 } }
  if checked_sum(four)?.billionths != 4 { return 3 }
  too_large = PreciseCosts { ..four, peak: Precise { billionths: i128.max_value() } }
  if checked_sum(too_large) is none { 0 } else { 4 }
}
END
stet release
out/main
