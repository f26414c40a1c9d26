// Divides one slice among the activities that are running in it.
//
// The outermost activities divide the slice by weight. A nested one then takes its weight out of
// the nearest running activity that it's inside, so nesting never changes what outsiders bear.

import ./pot { Pot }
import ./timeline { Running }
import ./tree { Node }

// A running activity. `holder` is the position of the earlier member that it takes its share from,
// and `held_weight` is the weight of all those that take theirs from it.
pub data Member { weight: i128, holder: Size?, held_weight: i128 }

// Returns a member for each running activity. They have to be in the tree's order.
pub fn nest(running: [Running], nodes: [Node]) -> List<Member> {
  claim result.size == running.size

  var members = List<Member>(), holder: Size? = none
  for at, each in running {
    // Whatever holds this one is either the one before it, or holds that one too.
    path = nodes[each.activity].path
    while holder is some(outer) and not path.starts_with(nodes[running[outer].activity].path) {
      holder = members[outer].holder
    }

    if holder is some(outer) { members[outer].held_weight += each.weight }
    members.push(Member { weight: each.weight, holder, held_weight: 0 })
    holder = at
  }

  members
}

// Returns the weight on the resource, which leaves out what's nested in something else.
pub fn load(members: [Member]) -> i128 {
  members.sum(member => if member.holder is none { member.weight } else { 0 })
}

// Returns what each member keeps of the amount. If those that it holds outweigh it, they divide
// all of its share.
pub fn divide(amount: i128, members: [Member]) -> List<i128> {
  claim result.size == members.size
  claim if not members.is_empty() { result.sum() == amount }
  claim if amount == 0 {
    every part in result { part == 0 }
  }

  var whole = Pot(amount, load(members)), pots = List<Pot>()
  for at, member in members {
    invariant pots.size == at and pots.sum(pot => pot.left) + whole.left == amount
    invariant whole.weight
      == members[at..].sum(each => if each.holder is none { each.weight } else { 0 })
    invariant if at > 0 and whole.weight == 0 { whole.left == 0 }
    invariant if amount == 0 {
      whole.left == 0 and every pot in pots { pot.left == 0 }
    }

    part = if member.holder is some(holder) {
      pots[holder].draw(member.weight)
    } else {
      whole.draw(member.weight)
    }

    pots.push(Pot(part, max(member.weight, member.held_weight)))
  }

  pots.map(pot => pot.left)
}
