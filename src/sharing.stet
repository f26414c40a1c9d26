// Divides one slice among the activities that are running in it.
//
// The outermost activities divide the slice by weight. A nested one then takes its weight out of
// the nearest running activity that it's inside, so nesting never changes what outsiders bear.

part lemmas/sharing

import ./amounts { magnitude }
import ./lemmas/subtrees {
  children_sum, is_under, one_more_child, subtree_sum, total_is_subtree_sum,
}
import ./pot { Pot, is_due, same_sign_sum }
import ./terms/nesting {
  can_share, has_its_due, is_directly_in, is_divided, is_outermost, outermost_weight, runs_within,
  weight_inside, with_nested,
}
import ./terms/shares { is_at_most }
import ./timeline { Running, most_weight }
import ./tree { Node }

// A running activity. `container` is the position of the earlier member that it takes its share
// from, and `weight_inside` is the weight of all those that take theirs from it.
pub data Member { weight: i128, container: Size?, weight_inside: i128 }

// The weight of the members that have this container.
spec fn weight_under(members: [Member], container: Int) -> Int {
  members.sum(member => if member.container == container { member.weight } else { 0 })
}

pub spec fn are_nested(members: [Member]) -> Bool {
  members.sum(member => member.weight) <= most_weight and every at, member in members {
    member.weight > 0
      and after(member.container) <= at
      and member.weight_inside == weight_under(members, at)
  }
}

spec fn outer_weight(members: [Member]) -> Int {
  members.sum(member => if member.container is none { member.weight } else { 0 })
}

pub spec fn are_members_for(members: [Member], running: [Running], nodes: [Node]) -> Bool {
  members.size == running.size and every at, member in members {
    member.weight == running[at].weight and is_nearest(running, nodes, at, member.container)
  }
}

// Returns a member for each running activity.
pub fn nest(running: [Running], nodes: [Node]) -> List<Member> {
  proved require can_share(running, nodes)
  claim are_members_for(result, running, nodes) and are_nested(result)

  // Those inside an activity come just after it, so a container that's been passed never comes
  // back.
  proof come_in_runs(running, nodes)
  var members = List<Member>(), container: Size? = none
  for at, each in running {
    invariant members.size == at and after(container) == at
    invariant are_nested(members)

    // This shows even a quick check, such as an importer's, that the loop below ends.
    invariant every i in 0..members.size { (members[i].container else -1) < i }
    invariant members.sum(member => member.weight)
      == running[..at].sum(done => magnitude(done.weight))
    invariant every i, member in members {
      member.weight == running[i].weight and is_nearest(running, nodes, i, member.container)
    }

    // Whatever contains this one is either the one before it, or contains that one too.
    path = nodes[each.activity].path
    while container is some(outer) and not path.starts_with(nodes[running[outer].activity].path) {
      invariant after(container) <= at and is_free_from(running, nodes, at, after(container))
      decreases if container is some(number) { number + 1 } else { 0 }

      container = members[outer].container
    }

    prove weight_under(members, at) == 0
    prove members.sum(member => member.weight) + each.weight <= most_weight
    prove if container is some(outer) {
      weight_under(members, outer) <= members.sum(member => member.weight)
    }

    if container is some(outer) { members[outer].weight_inside += each.weight }
    members.push(Member { weight: each.weight, container, weight_inside: 0 })
    container = at
  }

  members
}

// Returns the weight on the resource, which leaves out what's nested in something else.
pub fn load(members: [Member]) -> i128 {
  proved require are_nested(members)
  claim result == outer_weight(members)

  prove outer_weight(members) <= most_weight
  members.sum(member => if member.container is none { member.weight } else { 0 })
}

// Returns the load of those who are running.
pub fn load_of(running: [Running], nodes: [Node]) -> i128 {
  proved require can_share(running, nodes)
  claim 0 <= result == outermost_weight(running, nodes)

  members = nest(running, nodes)
  proof load_is_outermost(members, running, nodes)
  load(members)
}

// Returns what each member keeps of the amount. If those inside it outweigh it, they divide
// all of its share.
pub fn divide(amount: i128, members: [Member]) -> List<i128> {
  proved require amount > i128.min_value() and are_nested(members)
  claim result.size == members.size and follows_members(amount, result, members)
  claim if not members.is_empty() { result.sum() == amount }
  claim result.sum(part => magnitude(part)) <= magnitude(amount)
  claim every part in result { min(amount, 0) <= part <= max(amount, 0) }
  claim every at, part in result {
    is_at_most(part, amount, members[at].weight, outer_weight(members), members.size)
  }

  var whole = Pot(amount, load(members)), pots = List<Pot>()
  for at, member in members {
    invariant pots.size == at and pots.sum(pot => pot.left) + whole.left == amount
    invariant whole.amount == amount and whole.whole == outer_weight(members)
    invariant whole.weight == outer_weight(members[at..])
    invariant every pot in pots { min(amount, 0) <= pot.amount <= max(amount, 0) }
    invariant were_given_their_due(pots, amount, members)
    invariant every i, pot in pots { pot.weight == pot.whole - weight_under(members[..at], i) }
    invariant every i, pot in pots { pot.amount == pot.left + drawn_from(pots, members, i) }
    invariant is_at_most(whole.left, amount, whole.weight, outer_weight(members), at)
    invariant every pot in pots {
      is_at_most(pot.left, amount, pot.weight, outer_weight(members), at)
    }

    prove if member.container is some(container) {
      weight_under(members[..at], container) + member.weight <= weight_under(members, container)
    }

    prove weight_under(members[..at], at) == 0 and drawn_from(pots, members, at) == 0
    spec before = pots
    spec source = if member.container is some(container) { pots[container] } else { whole }
    proof draws_at_most(
      source.left,
      source.weight,
      member.weight,
      amount,
      outer_weight(members),
      at,
    )
    part = if member.container is some(container) {
      pots[container].draw(member.weight)
    } else {
      whole.draw(member.weight)
    }

    pots.push(Pot(part, max(member.weight, member.weight_inside)))
    prove amounts_in(pots) == amounts_in(before) + [part]
    prove every i in 0..=at {
      drawn_from(pots, members, i)
        == drawn_from(before, members, i) + if member.container == i { part } else { 0 }
    } by {
      one_more_child(amounts_in(before), part, containers(members), i)
    }
  }

  parts = pots.map(pot => pot.left)
  prove members.is_empty() or whole.whole > 0
  proof same_sign_sum(parts, amount)
  proof pots_follow_members(pots, parts, amount, members)
  parts
}
