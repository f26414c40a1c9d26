part of sharing

// None of those from `from` up to `inner` has it inside.
spec fn is_free_from(running: [Running], nodes: [Node], inner: Int, from: Int) -> Bool {
  every other in from..inner { not runs_within(running, nodes, inner, other) }
}

// Where to look on from, once this holder has been found.
spec fn after(holder: Size?) -> Int {
  if holder is some(outer) { outer + 1 } else { 0 }
}

// `holder` is the last one before `inner` that has it inside, or none if there isn't one.
spec fn is_nearest(running: [Running], nodes: [Node], inner: Int, holder: Size?) -> Bool {
  is_free_from(running, nodes, inner, after(holder))
    and if holder is some(outer) { outer < inner and runs_within(running, nodes, inner, outer) }
}

// Those inside an activity come just after it, with no gap.
spec fn is_in_runs(running: [Running], nodes: [Node]) -> Bool {
  (every at in 0..running.size { runs_within(running, nodes, at, at) })
    and every inner in 0..running.size {
      every outer in 0..running.size {
        if runs_within(running, nodes, inner, outer) {
          outer <= inner
            and every between in outer..inner { runs_within(running, nodes, between, outer) }
        }
      }
    }
}

proof fn come_in_runs(running: [Running], nodes: [Node]) {
  require can_share(running, nodes)
  claim is_in_runs(running, nodes)
}

proof fn nearest_holds(running: [Running], nodes: [Node], inner: Int, holder: Size?) {
  require is_in_runs(running, nodes), 0 <= inner < running.size
  require is_nearest(running, nodes, inner, holder)
  claim is_outermost(running, nodes, inner) == (holder is none)
  claim every outer in 0..running.size {
    is_held_by(running, nodes, inner, outer) == (holder == outer)
  }
}

// The members' load is the weight of those that are outermost by their paths.
pub proof fn load_is_outermost(members: [Member], running: [Running], nodes: [Node]) {
  require can_share(running, nodes), are_members_for(members, running, nodes)
  claim outer_weight(members) == outermost_weight(running, nodes)

  prove every at, member in members { is_outermost(running, nodes, at) == (member.holder is none) }
}

spec fn holders(members: [Member]) -> [Int] { members.map(member => after(member.holder) - 1) }

spec fn amounts_in(pots: [Pot]) -> [Int] { pots.map(pot => Int(pot.amount)) }

spec fn drawn_from(pots: [Pot], members: [Member], holder: Int) -> Int {
  children_sum(amounts_in(pots), holders(members), holder)
}

spec fn Member.whole(self) -> Int { max(@weight, @held_weight) }

// Each pot was filled with what's due to its member, from its holder's pot or else from the amount.
spec fn were_given_their_due(pots: [Pot], amount: Int, members: [Member]) -> Bool {
  pots.size <= members.size and every at, pot in pots {
    pot.whole == members[at].whole()
      and if members[at].holder is some(holder) {
        holder < at
          and is_due(pot.amount, pots[holder].amount, members[at].weight, members[holder].whole())
      } else {
        is_due(pot.amount, amount, members[at].weight, outer_weight(members))
      }
  }
}

// This is `is_divided`, by the members' holders in place of their paths.
pub spec fn follows_members(amount: Int, parts: [Int], members: [Member]) -> Bool {
  parts.size == members.size and every at, member in members {
    gross = subtree_sum(parts, holders(members), at)
    is_due(parts[at], gross, member.whole() - member.held_weight, member.whole())
      and if member.holder is some(holder) {
        holder < at
          and is_due(
            gross,
            subtree_sum(parts, holders(members), holder),
            member.weight,
            members[holder].whole(),
          )
      } else {
        is_due(gross, amount, member.weight, outer_weight(members))
      }
  }
}

proof fn pots_follow_members(pots: [Pot], parts: [Int], amount: Int, members: [Member]) {
  require are_nested(members), were_given_their_due(pots, amount, members)
  require pots.size == members.size, parts.size == members.size
  require every at, pot in pots {
    parts[at] == pot.left
      and pot.weight == pot.whole - members[at].held_weight
      and pot.amount == pot.left + drawn_from(pots, members, at)
  }

  claim follows_members(amount, parts, members)

  prove every at, pot in pots { pot.amount == subtree_sum(parts, holders(members), at) } by {
    total_is_subtree_sum(amounts_in(pots), parts, holders(members), at)
  }
}

// Following the holders up from a member reaches just those that its path is inside.
proof fn under_runs_within(
  members: [Member],
  running: [Running],
  nodes: [Node],
  inner: Int,
  outer: Int,
) {
  require is_in_runs(running, nodes), are_members_for(members, running, nodes)
  require 0 <= inner < members.size, 0 <= outer < members.size
  decreases inner
  claim is_under(holders(members), inner, outer) == runs_within(running, nodes, inner, outer)

  if members[inner].holder is some(holder) {
    under_runs_within(members, running, nodes, holder, outer)
  }
}

pub proof fn follows_paths(
  amount: Int,
  parts: [Int],
  members: [Member],
  running: [Running],
  nodes: [Node],
) {
  require can_share(running, nodes), are_members_for(members, running, nodes), are_nested(members)
  require follows_members(amount, parts, members)
  claim is_divided(amount, parts, running, nodes)

  come_in_runs(running, nodes)
  load_is_outermost(members, running, nodes)
  prove every at, member in members {
    is_outermost(running, nodes, at) == (member.holder is none) and every outer in 0..running.size {
      is_held_by(running, nodes, at, outer) == (member.holder == outer)
    }
  } by {
    nearest_holds(running, nodes, at, member.holder)
  }

  prove every at, member in members { member.held_weight == held_weight(running, nodes, at) }
  prove every at in 0..members.size {
    subtree_sum(parts, holders(members), at) == with_nested(parts, running, nodes, at)
  } by {
    prove every inner in 0..members.size {
      is_under(holders(members), inner, at) == runs_within(running, nodes, inner, at)
    } by {
      under_runs_within(members, running, nodes, inner, at)
    }
  }

  prove every at in 0..running.size { has_its_due(amount, parts, running, nodes, at) }
}

// A draw takes no more for its weight than the pot had, and leaves at most one more behind.
proof fn draws_at_most(left: Int, weight: Int, drawn: Int, amount: Int, whole: Int, slack: Int) {
  require 0 < drawn <= weight,
    whole >= 0,
    slack >= 0,
    is_at_most(left, amount, weight, whole, slack)
  claim is_at_most(left * drawn / weight, amount, drawn, whole, slack)
  claim is_at_most(left - left * drawn / weight, amount, weight - drawn, whole, slack + 1)

  spec (part, all) = (magnitude(left * drawn / weight), magnitude(left))
  scales_down(all - part - slack - 1, all - slack, weight - drawn, weight, magnitude(amount), whole)
}

pub proof fn scales_down(part: Int, all: Int, drawn: Int, weight: Int, amount: Int, whole: Int) {
  require 0 <= drawn, 0 < weight, 0 <= whole
  require part * weight <= all * drawn, all * whole <= amount * weight
  claim part * whole <= amount * drawn
}
