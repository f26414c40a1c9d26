#!/bin/sh
# Adds the package to an empty program, as a user would. That proves its guards again without
# proofs/found/, so it can fail where the gate passes. Run it from the project's top.
set -e
package=$PWD
work=$(mktemp -d)
trap 'rm -rf "$work"' EXIT

stet new "$work/user" tool empty > /dev/null
cd "$work/user"
stet add "$package" local/usageshare > ../added.txt 2>&1 || { cat ../added.txt; exit 1; }
cat ../added.txt

# The one panic is SortedMap's, at 2^48 entries.
grep -q '`local/usageshare` has 1 call of `panic`\. ' ../added.txt
