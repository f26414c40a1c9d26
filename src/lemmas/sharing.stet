part of sharing

// None of those from `from` up to `inner` has it inside.
spec fn is_free_from(running: [Running], nodes: [Node], inner: Int, from: Int) -> Bool {
  every other in from..inner { not runs_within(running, nodes, inner, other) }
}

// Where to look on from, once this holder has been found.
spec fn after(holder: Size?) -> Int {
  if holder is some(outer) { outer + 1 } else { 0 }
}

// `holder` is the last one before `inner` that has it inside, or none if there isn't one.
spec fn is_nearest(running: [Running], nodes: [Node], inner: Int, holder: Size?) -> Bool {
  is_free_from(running, nodes, inner, after(holder))
    and if holder is some(outer) { outer < inner and runs_within(running, nodes, inner, outer) }
}

// Those inside an activity come just after it, with no gap.
spec fn is_in_runs(running: [Running], nodes: [Node]) -> Bool {
  (every at in 0..running.size { runs_within(running, nodes, at, at) })
    and every inner in 0..running.size {
      every outer in 0..running.size {
        if runs_within(running, nodes, inner, outer) {
          outer <= inner
            and every between in outer..inner { runs_within(running, nodes, between, outer) }
        }
      }
    }
}

proof fn come_in_runs(running: [Running], nodes: [Node]) {
  require can_share(running, nodes)
  claim is_in_runs(running, nodes)

  prove every inner in 0..running.size {
    every outer in 0..running.size {
      if runs_within(running, nodes, inner, outer) {
        outer <= inner
          and every between in outer..inner { runs_within(running, nodes, between, outer) }
      }
    }
  } by {
    nested_come_next(nodes, running[inner].activity, running[outer].activity)
  }
}

proof fn nearest_holds(running: [Running], nodes: [Node], inner: Int, holder: Size?) {
  require is_in_runs(running, nodes), 0 <= inner < running.size
  require is_nearest(running, nodes, inner, holder)
  claim is_outermost(running, nodes, inner) == (holder is none)
  claim every outer in 0..running.size {
    is_held_by(running, nodes, inner, outer) == (holder == outer)
  }
}

// The members' load is the weight of those that are outermost by their paths.
pub proof fn load_is_outermost(members: [Member], running: [Running], nodes: [Node]) {
  require can_share(running, nodes), are_members_for(members, running, nodes)
  claim outer_weight(members) == outermost_weight(running, nodes)

  come_in_runs(running, nodes)
  prove every at, member in members {
    is_outermost(running, nodes, at) == (member.holder is none)
  } by {
    nearest_holds(running, nodes, at, member.holder)
  }
}
