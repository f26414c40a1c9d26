// Divides one slice among the activities that are running in it.
//
// The outermost activities divide the slice by weight. A nested one then takes its weight out of
// the nearest running activity that it's inside, so nesting never changes what outsiders bear.

part lemmas/sharing

import ./nesting { can_share, is_held_by, is_outermost, outermost_weight, runs_within }
import ./pot { Pot }
import ./timeline { Running }
import ./tree { Node, nested_come_next }

// A running activity. `holder` is the position of the earlier member that it takes its share from,
// and `held_weight` is the weight of all those that take theirs from it.
pub data Member { weight: i128, holder: Size?, held_weight: i128 }

spec fn outer_weight(members: [Member]) -> Int {
  members.sum(member => if member.holder is none { member.weight } else { 0 })
}

pub spec fn are_members_for(members: [Member], running: [Running], nodes: [Node]) -> Bool {
  members.size == running.size and every at, member in members {
    member.weight == running[at].weight and is_nearest(running, nodes, at, member.holder)
  }
}

// Returns a member for each running activity.
pub fn nest(running: [Running], nodes: [Node]) -> List<Member> {
  proved require can_share(running, nodes)
  claim are_members_for(result, running, nodes)

  proof come_in_runs(running, nodes)
  var members = List<Member>(), holder: Size? = none
  for at, each in running {
    invariant members.size == at and after(holder) == at
    invariant every i, member in members {
      member.weight == running[i].weight and is_nearest(running, nodes, i, member.holder)
    }

    // Whatever holds this one is either the one before it, or holds that one too.
    path = nodes[each.activity].path
    while holder is some(outer) and not path.starts_with(nodes[running[outer].activity].path) {
      invariant after(holder) <= at and is_free_from(running, nodes, at, after(holder))
      decreases after(holder)

      holder = members[outer].holder
    }

    prove is_nearest(running, nodes, at, holder)
    if holder is some(outer) { members[outer].held_weight += each.weight }
    members.push(Member { weight: each.weight, holder, held_weight: 0 })
    holder = at
  }

  members
}

// Returns the weight on the resource, which leaves out what's nested in something else.
pub fn load(members: [Member]) -> i128 {
  claim result == outer_weight(members)

  members.sum(member => if member.holder is none { member.weight } else { 0 })
}

// Returns what each member keeps of the amount. If those that it holds outweigh it, they divide
// all of its share.
pub fn divide(amount: i128, members: [Member]) -> List<i128> {
  claim result.size == members.size
  claim if not members.is_empty() { result.sum() == amount }
  claim if amount == 0 {
    every part in result { part == 0 }
  }

  var whole = Pot(amount, load(members)), pots = List<Pot>()
  for at, member in members {
    invariant pots.size == at and pots.sum(pot => pot.left) + whole.left == amount
    invariant whole.weight
      == members[at..].sum(each => if each.holder is none { each.weight } else { 0 })
    invariant if at > 0 and whole.weight == 0 { whole.left == 0 }
    invariant if amount == 0 {
      whole.left == 0 and every pot in pots { pot.left == 0 }
    }

    part = if member.holder is some(holder) {
      pots[holder].draw(member.weight)
    } else {
      whole.draw(member.weight)
    }

    pots.push(Pot(part, max(member.weight, member.held_weight)))
  }

  pots.map(pot => pot.left)
}
