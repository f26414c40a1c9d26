#!/bin/sh
# Adds the package to an empty program, as a user would. That proves its guards again without
# proofs/found/, so it can fail where the gate passes. An importer's prover also knows less than the
# gate's does, so this then builds and releases programs there. Run it from the project's top.
set -e
package=$PWD
work=$(mktemp -d)
trap 'rm -rf "$work"' EXIT

stet new "$work/user" tool empty > /dev/null
cd "$work/user"
stet add "$package" local/usageshare > ../added.txt 2>&1 || { cat ../added.txt; exit 1; }
cat ../added.txt

# One panic is SortedMap's, at 2^48 entries. The others are for costs that are too large to add up.
grep -q '`local/usageshare` has 4 calls of `panic`\. ' ../added.txt

# Prints README.md's first block in this language.
first_block() { sed -n "/^\`\`\`$1\$/,/^\`\`\`\$/{/^\`\`\`\$/q;/^\`\`\`/!p;}" "$package/README.md"; }

# A program that reads each slice's idle part builds with no warning.
{
  first_block stet | sed '$d'
  echo '  for slice in report.slices { Console.print("{slice.idle().sum()}") }'
  echo '}'
} > src/main.stet
stet build > ../built.txt 2>&1 || { cat ../built.txt; exit 1; }
if grep -i warning ../built.txt; then exit 1; fi

# The first example is released with the careful line on top, and prints what README.md says.
{ printf 'must only panic explicitly\n\n'; first_block stet; } > src/main.stet
stet release
out/main > ../printed.txt
first_block text | diff - ../printed.txt

# So is a program that adds up every other kind of figure.
sed 's|^import usageshare|import local/usageshare|' "$package/test/careful.stet" > src/main.stet
stet release
out/main

# One that rules out every panic can still show that its own costs fit. It can't be in test/, where
# its first line would cover the whole package.
cat > src/main.stet << 'END'
must not panic

import local/usageshare { Costs, Precise, PreciseCosts }

fn total(costs: Costs) -> Int {
  require Int.min_value() <= costs.usage + costs.standing + costs.peak <= Int.max_value()

  costs.sum()
}

fn doubled(billionths: u32) -> Precise {
  costs = PreciseCosts { usage: Precise { billionths } }
  costs.plus(costs).sum()
}

fn summed_twice(billionths: u32) -> Precise {
  costs = PreciseCosts { usage: Precise { billionths } }
  PreciseCosts { usage: costs.sum(), standing: costs.sum() }.sum()
}

fn checked_sum(costs: PreciseCosts) -> Precise? {
  both = try costs.usage.billionths.checked_add(costs.standing.billionths)
  _ = try both.checked_add(costs.peak.billionths)
  costs.sum()
}

fn main() -> u8 {
  if total(Costs { usage: 1, peak: 2 }) != 3 or doubled(4).billionths != 8 { return 1 }
  if summed_twice(4).billionths != 8 { return 2 }

  four = PreciseCosts { usage: Precise { billionths: 4 } }
  if checked_sum(four)?.billionths != 4 { return 3 }
  too_large = PreciseCosts { ..four, peak: Precise { billionths: i128.max_value() } }
  if checked_sum(too_large) is none { 0 } else { 4 }
}
END
stet release
out/main
