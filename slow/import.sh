#!/bin/sh
# Adds the package to an empty program, as a user would. That proves its guards again without
# proofs/found/, so it can fail where the gate passes. An importer's prover also knows less than the
# gate's does, so this then builds and releases programs there. Run it from the project's top.
set -e
package=$PWD
work=$(mktemp -d)
trap 'rm -rf "$work"' EXIT

stet new "$work/user" tool empty > /dev/null
cd "$work/user"
stet add "$package" local/usageshare > ../added.txt 2>&1 || { cat ../added.txt; exit 1; }
cat ../added.txt

# The one panic is SortedMap's, at 2^48 entries.
grep -q '`local/usageshare` has 1 call of `panic`\. ' ../added.txt

# Prints README.md's first block in this language.
first_block() { sed -n "/^\`\`\`$1\$/,/^\`\`\`\$/{/^\`\`\`\$/q;/^\`\`\`/!p;}" "$package/README.md"; }

# A program that reads each slice's idle part builds with no warning.
{
  first_block stet | sed '$d'
  echo '  for slice in report.slices { Console.print("{slice.idle().sum()}") }'
  echo '}'
} > src/main.stet
stet build > ../built.txt 2>&1 || { cat ../built.txt; exit 1; }
if grep -i warning ../built.txt; then exit 1; fi

# The first example is released with the careful line on top, and prints what README.md says.
{ printf 'must only panic explicitly\n\n'; first_block stet; } > src/main.stet
stet release
out/main > ../printed.txt
first_block text | diff - ../printed.txt

# So is a program that adds up every other kind of figure.
sed 's|^import usageshare|import local/usageshare|' "$package/test/careful.stet" > src/main.stet
stet release
out/main
