// Rounds the totals from billionths to whole units, once, so that they still add up.

part lemmas/rounding

import ./amounts { billion, magnitude, most_cost, unsigned_sum }
import ./lemmas/subtrees { children_sum, has_parent, subtree_sum, total_is_subtree_sum }

// The whole units are the billionths rounded up or down, and are exact if those are whole.
pub spec fn is_rounded(whole: Int, billionths: Int) -> Bool {
  -billion < whole * billion - billionths < billion
}

// Rounds each part up or down so that they come to `total`, which has to be their sum rounded up or
// down. Those with the largest fractions go up. Of two that tie, the earlier goes away from zero,
// so credits are rounded just as the same costs would be.
fn round_parts(total: i128, parts: [i128]) -> List<i128> {
  proved require is_rounded(total, parts.sum())
  proved require every part in parts { magnitude(part) <= most_cost }
  claim result.size == parts.size and result.sum() == total
  claim every i, whole in result { is_rounded(whole, parts[i]) }

  var wholes = parts.map(part => part.floor_div(billion))
  fractions = parts.map(part => Int(part.floor_mod(billion)))
  proof sum_bounds(parts, part => part, -most_cost, most_cost)
  raised = largest(fractions, parts, Int(shortfall(total, wholes)))
  for done, at in raised {
    invariant wholes.size == parts.size and wholes.sum() + raised.size - done == total
    invariant every i, whole in wholes { is_rounded(whole, parts[i]) }
    invariant every later in raised[done..] { wholes[later] == parts[later].floor_div(billion) }

    wholes[at] = parts[at].floor_div(billion) + 1
  }

  wholes
}

fn shortfall(total: i128, wholes: [i128]) -> i128 {
  proved require magnitude(total) <= 1 << 112
    and every whole in wholes { magnitude(whole) <= 1 << 63 }
  claim result == total - wholes.sum()

  var left = total
  for at, whole in wholes {
    invariant left == total - wholes[..at].sum() and magnitude(left - total) <= at * (1 << 63)

    left -= whole
  }

  left
}

// Returns the positions of the parts' largest fractions. If they add up to more than `count - 1`
// units, then at least `count` of them aren't 0, so a part that's whole is never rounded up.
fn largest(fractions: [Int], parts: [i128], count: Int) -> List<Size> {
  proved require fractions.size == parts.size
  proved require every fraction in fractions { 0 <= fraction < billion }
  proved require is_rounded(count, fractions.sum())
  claim result.size == count
  claim every at in result { at < fractions.size and fractions[at] > 0 }
  claim every j in 0..result.size {
    every i in 0..j { result[i] != result[j] }
  }

  var order = List.filled_by(fractions.size, at => Size(at))
  prove order.sum(at => fractions[at]) == fractions.sum()

  // Going up takes a credit toward zero, so in a tie the credits come last, and in reverse.
  order.sort_by(at => (-fractions[at], if parts[at] < 0 { parts.size - at } else { 0 }))
  prove if count > 0 { fractions[order[count - 1]] > 0 } by {
    if count > 0 and fractions[order[count - 1]] <= 0 {
      sum_bounds(order[..count - 1], at => fractions[at], 0, billion)
    }
  }

  order.truncate(count)
  order
}

// A node's own amount, and the total of that and its children's totals.
pub data Tally { own: i128, total: i128 }

// Node 0 is the root, and every other node comes after its parent.
pub spec fn is_tree(parents: [Size]) -> Bool {
  parents.size > 0 and every node in 1..parents.size { parents[node] < node }
}

pub spec fn children(parents: [Size], node: Int) -> [Int] {
  claim every child in result { 0 < child < parents.size and parents[child] == node }
  claim every child in 1..parents.size {
    if parents[child] == node { result.has(child) }
  } by {
    prove range_list(1, parents.size)[child - 1] == child
  }

  claim every j in 0..result.size {
    every i in 0..j { result[i] < result[j] }
  }

  range_list(1, parents.size).filter(child => parents[child] == node)
}

// The node's total is its own amount and its children's totals.
pub spec fn adds_up(tallies: [Tally], parents: [Size], node: Int) -> Bool {
  0 <= node < tallies.size
    and tallies.size == parents.size
    and tallies[node].total
      == tallies[node].own + children(parents, node).sum(child => tallies[child].total)
}

// Neither figure is more than this many billionths, rounded up, whatever its sign.
pub spec fn is_bounded(tally: Tally, most: Int) -> Bool {
  max(magnitude(tally.own), magnitude(tally.total)) * billion < most + billion
}

spec fn are_at_most(precise: [Tally], most: Int) -> Bool {
  every tally in precise {
    magnitude(tally.own) <= most and magnitude(tally.total) <= most
  }
}

// Rounds a tree's own amounts, which add up to a whole number of units.
//
// It works from the root down, so that a parent's total is as close as a leaf's. Rounding all the
// leaves in one list would let a parent of many small ones gain or lose a unit for each.
pub fn round_tree(amounts: [i128], parents: [Size]) -> List<Tally> {
  proved require is_tree(parents) and amounts.size == parents.size
  proved require amounts.sum() % billion == 0 and unsigned_sum(amounts) <= most_cost
  claim every tally in result { is_bounded(tally, unsigned_sum(amounts)) }
  claim result.size == amounts.size
  claim result[0].total * billion == amounts.sum()
  claim result.sum(tally => tally.own) == result[0].total
  claim every node, tally in result { is_rounded(tally.own, amounts[node]) }
  claim every node, tally in result { is_rounded(tally.total, subtree_sum(amounts, parents, node)) }
  claim every node in 0..result.size { adds_up(result, parents, node) }

  families = families_of(parents)
  precise = add_up(amounts, families, parents)
  proof root_has_everything(precise, parents)
  proof totals_are_subtrees(precise, amounts, parents)
  var tallies = List.filled(amounts.size, Tally { own: 0, total: 0 })
  tallies[0].total = precise[0].total / billion
  for node, family in families {
    invariant tallies.size == amounts.size and tallies[0].total * billion == amounts.sum()
    invariant every i in 1..tallies.size {
      if parents[i] < node { is_rounded(tallies[i].total, precise[i].total) }
    }

    invariant every i in 0..node { adds_up(tallies, parents, i) }

    round_family(edit tallies, precise, node, family, proof_only(parents))
  }

  proof root_has_everything(tallies, parents)
  tallies
}

// Divides a node's rounded total between itself and its children.
fn round_family(
  edit tallies: [Tally],
  precise: [Tally],
  node: Size,
  family: [Size],
  parents: ProofOnly<List<Size>>,
) {
  proved require is_tree(parents)
    and tallies.size == parents.size
    and adds_up(precise, parents, node)
  proved require family.map(child => Int(child)) == children(parents, node)
  proved require is_rounded(tallies[node].total, precise[node].total)
  proved require are_at_most(precise, most_cost)
  claim adds_up(tallies, parents, node) and is_rounded(tallies[node].own, precise[node].own)
  claim every i, tally in tallies { i == node or tally.own == (old tallies)[i].own }
  claim every i, tally in tallies {
    if i > 0 and parents[i] == node {
      is_rounded(tally.total, precise[i].total)
    } else {
      tally.total == (old tallies)[i].total
    }
  }

  parts = [precise[node].own] + family.map(child => precise[child].total)
  wholes = round_parts(tallies[node].total, parts)
  tallies[node].own = wholes[0]
  for i, child in family {
    invariant every k, tally in tallies {
      (k > 0 and parents[k] == node) or tally.total == (old tallies)[k].total
    }

    tallies[child].total = wholes[i + 1]
  }

  prove every k in 0..family.size { children(parents, node)[k] == family[k] }
  prove children(parents, node).map(child => tallies[child].total) == wholes[1..]
  prove children(parents, node).sum(child => tallies[child].total) == wholes[1..].sum()
}

// Returns each node's children.
fn families_of(parents: [Size]) -> List<List<Size>> {
  proved require is_tree(parents)
  claim result.size == parents.size
  claim every node, family in result { family.map(child => Int(child)) == children(parents, node) }

  var families = List.filled(parents.size, List<Size>())
  for child in 1..parents.size {
    invariant every node, family in families {
      family.map(each => Int(each)) == range_list(1, child).filter(each => parents[each] == node)
    }

    families[parents[child]].push(child)
  }

  families
}

fn add_up(amounts: [i128], families: [List<Size>], parents: [Size]) -> List<Tally> {
  proved require is_tree(parents) and amounts.size == parents.size and families.size == parents.size
  proved require every node, family in families {
    family.map(child => Int(child)) == children(parents, node)
  }

  proved require unsigned_sum(amounts) <= most_cost
  claim result.size == amounts.size and are_at_most(result, unsigned_sum(amounts))
  claim every node, tally in result { tally.own == amounts[node] }
  claim every node in 0..result.size { adds_up(result, parents, node) }

  var tallies = amounts.map(own => Tally { own, total: own })
  for node in reverse 0..amounts.size {
    invariant waiting(tallies, parents, node) <= unsigned_sum(amounts[node..])

    spec before = tallies
    proof children_are_waiting(tallies, parents, node, families[node])
    prove magnitude(amounts[node]) + unsigned_sum(amounts[node + 1..]) <= unsigned_sum(amounts)
    tallies[node].total = with_children(amounts[node], families[node], tallies)
    proof waits_for_its_parent(before, tallies, parents, node)
    prove every i in node..tallies.size { adds_up(tallies, parents, i) } by {
      sum_same(children(parents, i), child => tallies[child].total, child => before[child].total)
    }
  }

  tallies
}

fn with_children(own: i128, family: [Size], tallies: [Tally]) -> i128 {
  proved require every child in family { child < tallies.size }
  proved require magnitude(own) + unsigned_totals(family, tallies) <= most_cost
  claim result == own + family.sum(child => tallies[child].total)
  claim magnitude(result) <= magnitude(own) + unsigned_totals(family, tallies)

  var total = own
  for at, child in family {
    invariant magnitude(total) <= magnitude(own) + unsigned_totals(family[..at], tallies)

    total += tallies[child].total
  }

  total
}
