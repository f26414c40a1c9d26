// Rounds the totals from billionths to whole units, once, so that they still add up.

import ./amounts { billion }

// Rounds each part up or down so that they come to `total`, which has to be their sum rounded up or
// down. Those with the largest fractions go up, and the earlier of two that tie.
fn round_parts(total: i128, parts: [i128]) -> List<i128> {
  var wholes = parts.map(part => part.floor_div(billion))
  var order = List.filled_by(parts.size, at => at)
  order.sort_by_int(at => -Int(parts[at].floor_mod(billion)))
  for at in order[..Int(total - wholes.sum())] { wholes[at] += 1 }
  wholes
}

// A node's own amount, and the total of that and its children's totals.
pub data Tally { own: i128, total: i128 }

// Rounds a tree's own amounts, which add up to a whole number of units. Node 0 is the root, and a
// node comes before its children.
//
// It works from the root down, so that a parent's total is as close as a leaf's. Rounding all the
// leaves in one list would let a parent of many small ones gain or lose a unit for each.
pub fn round_tree(amounts: [i128], children: [List<Size>]) -> List<Tally> {
  totals = subtree_totals(amounts, children)
  var tallies = List.filled(amounts.size, Tally { own: 0, total: 0 })
  tallies[0].total = totals[0] / billion
  for node, family in children {
    wholes = round_parts(tallies[node].total, [amounts[node]] + family.map(child => totals[child]))
    tallies[node].own = wholes[0]
    for i, child in family { tallies[child].total = wholes[i + 1] }
  }

  tallies
}

fn subtree_totals(amounts: [i128], children: [List<Size>]) -> List<i128> {
  var totals = copy amounts
  for node in reverse 0..amounts.size {
    totals[node] = amounts[node] + children[node].sum(child => totals[child])
  }

  totals
}
