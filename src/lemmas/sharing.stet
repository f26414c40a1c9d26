part of sharing

// None of those from `from` up to `inner` has it inside.
spec fn is_free_from(running: [Running], nodes: [Node], inner: Int, from: Int) -> Bool {
  every other in from..inner { not runs_within(running, nodes, inner, other) }
}

// Where to look on from, once this container has been found.
spec fn after(container: Size?) -> Int {
  if container is some(outer) { outer + 1 } else { 0 }
}

// `container` is the last one before `inner` that has it inside, or none if there isn't one.
spec fn is_nearest(running: [Running], nodes: [Node], inner: Int, container: Size?) -> Bool {
  is_free_from(running, nodes, inner, after(container))
    and if container is some(outer) { outer < inner and runs_within(running, nodes, inner, outer) }
}

// Those inside an activity come just after it, with no gap.
spec fn is_in_runs(running: [Running], nodes: [Node]) -> Bool {
  (every at in 0..running.size { runs_within(running, nodes, at, at) })
    and every inner in 0..running.size {
      every outer in 0..running.size {
        if runs_within(running, nodes, inner, outer) {
          outer <= inner
            and every between in outer..inner { runs_within(running, nodes, between, outer) }
        }
      }
    }
}

proof fn come_in_runs(running: [Running], nodes: [Node]) {
  require can_share(running, nodes)
  claim is_in_runs(running, nodes)
}

proof fn nearest_is_container(running: [Running], nodes: [Node], inner: Int, container: Size?) {
  require is_in_runs(running, nodes), 0 <= inner < running.size
  require is_nearest(running, nodes, inner, container)
  claim is_outermost(running, nodes, inner) == (container is none)
  claim every outer in 0..running.size {
    is_directly_in(running, nodes, inner, outer) == (container == outer)
  }
}

// The members' load is the weight of those that are outermost by their paths.
pub proof fn load_is_outermost(members: [Member], running: [Running], nodes: [Node]) {
  require can_share(running, nodes), are_members_for(members, running, nodes)
  claim outer_weight(members) == outermost_weight(running, nodes)

  prove every at, member in members {
    is_outermost(running, nodes, at) == (member.container is none)
  }
}

spec fn containers(members: [Member]) -> [Int] {
  members.map(member => after(member.container) - 1)
}

spec fn amounts_in(pots: [Pot]) -> [Int] { pots.map(pot => Int(pot.amount)) }

spec fn drawn_from(pots: [Pot], members: [Member], container: Int) -> Int {
  children_sum(amounts_in(pots), containers(members), container)
}

spec fn Member.whole(self) -> Int { max(@weight, @weight_inside) }

// Each pot was given what's due to its member, from its container's pot or else from the
// amount.
spec fn were_given_their_due(pots: [Pot], amount: Int, members: [Member]) -> Bool {
  pots.size <= members.size and every at, pot in pots {
    pot.whole == members[at].whole()
      and if members[at].container is some(container) {
        container < at
          and is_due(
            pot.amount,
            pots[container].amount,
            members[at].weight,
            members[container].whole(),
          )
      } else {
        is_due(pot.amount, amount, members[at].weight, outer_weight(members))
      }
  }
}

// This is `is_divided`, by the members' containers in place of their paths.
pub spec fn follows_members(amount: Int, parts: [Int], members: [Member]) -> Bool {
  parts.size == members.size and every at, member in members {
    gross = subtree_sum(parts, containers(members), at)
    is_due(parts[at], gross, member.whole() - member.weight_inside, member.whole())
      and if member.container is some(container) {
        container < at
          and is_due(
            gross,
            subtree_sum(parts, containers(members), container),
            member.weight,
            members[container].whole(),
          )
      } else {
        is_due(gross, amount, member.weight, outer_weight(members))
      }
  }
}

proof fn pots_follow_members(pots: [Pot], parts: [Int], amount: Int, members: [Member]) {
  require are_nested(members), were_given_their_due(pots, amount, members)
  require pots.size == members.size, parts.size == members.size
  require every at, pot in pots {
    parts[at] == pot.left
      and pot.weight == pot.whole - members[at].weight_inside
      and pot.amount == pot.left + drawn_from(pots, members, at)
  }

  claim follows_members(amount, parts, members)

  prove every at, pot in pots { pot.amount == subtree_sum(parts, containers(members), at) } by {
    total_is_subtree_sum(amounts_in(pots), parts, containers(members), at)
  }
}

// Following the containers up from a member reaches just those that its path is inside.
proof fn under_runs_within(
  members: [Member],
  running: [Running],
  nodes: [Node],
  inner: Int,
  outer: Int,
) {
  require is_in_runs(running, nodes), are_members_for(members, running, nodes)
  require 0 <= inner < members.size, 0 <= outer < members.size
  decreases inner
  claim is_under(containers(members), inner, outer) == runs_within(running, nodes, inner, outer)

  if members[inner].container is some(container) {
    under_runs_within(members, running, nodes, container, outer)
  }
}

pub proof fn follows_paths(
  amount: Int,
  parts: [Int],
  members: [Member],
  running: [Running],
  nodes: [Node],
) {
  require can_share(running, nodes), are_members_for(members, running, nodes), are_nested(members)
  require follows_members(amount, parts, members)
  claim is_divided(amount, parts, running, nodes)

  come_in_runs(running, nodes)
  load_is_outermost(members, running, nodes)
  prove every at, member in members {
    is_outermost(running, nodes, at) == (member.container is none)
      and every outer in 0..running.size {
        is_directly_in(running, nodes, at, outer) == (member.container == outer)
      }
  } by {
    nearest_is_container(running, nodes, at, member.container)
  }

  prove every at, member in members { member.weight_inside == weight_inside(running, nodes, at) }
  prove every at in 0..members.size {
    subtree_sum(parts, containers(members), at) == with_nested(parts, running, nodes, at)
  } by {
    prove every inner in 0..members.size {
      is_under(containers(members), inner, at) == runs_within(running, nodes, inner, at)
    } by {
      under_runs_within(members, running, nodes, inner, at)
    }
  }

  prove every at in 0..running.size { has_its_due(amount, parts, running, nodes, at) }
}

// A draw takes no more for its weight than the pot had, and leaves at most one more behind.
proof fn draws_at_most(left: Int, weight: Int, drawn: Int, amount: Int, whole: Int, slack: Int) {
  require 0 < drawn <= weight,
    whole >= 0,
    slack >= 0,
    is_at_most(left, amount, weight, whole, slack)
  claim is_at_most(left * drawn / weight, amount, drawn, whole, slack)
  claim is_at_most(left - left * drawn / weight, amount, weight - drawn, whole, slack + 1)

  spec (part, all) = (magnitude(left * drawn / weight), magnitude(left))
  scales_down(all - part - slack - 1, all - slack, weight - drawn, weight, magnitude(amount), whole)
}

pub proof fn scales_down(part: Int, all: Int, drawn: Int, weight: Int, amount: Int, whole: Int) {
  require 0 <= drawn, 0 < weight, 0 <= whole
  require part * weight <= all * drawn, all * whole <= amount * weight
  claim part * whole <= amount * drawn
}
