// Says what a report's figures come to, from the slices behind them.

import ../amounts { Charge, magnitude }
import ../slices { Share, TimeSlice, idle_of, parts_of, running_of }
import ../tree { Node, is_within }

pub spec fn sliced(slices: [TimeSlice], charge: Charge) -> Int {
  slices.sum(slice => slice.costs.of(charge).billionths)
}

// The same, ignoring signs.
pub spec fn unsigned_sliced(slices: [TimeSlice], charge: Charge) -> Int {
  slices.sum(slice => magnitude(slice.costs.of(charge).billionths))
}

// What an activity bears of one charge in these shares, in billionths.
pub spec fn share_of(shares: [Share], activity: Int, charge: Charge) -> Int {
  shares.sum(share => if share.activity == activity {
    share.costs.of(charge).billionths
  } else {
    0
  })
}

pub spec fn borne(slices: [TimeSlice], activity: Int, charge: Charge) -> Int {
  slices.sum(slice => share_of(slice.shares, activity, charge))
}

// The same two, with all that's nested in the activity.
pub spec fn share_within(shares: [Share], nodes: [Node], activity: Int, charge: Charge) -> Int {
  shares.sum(share => if is_within(nodes, share.activity, activity) {
    share.costs.of(charge).billionths
  } else {
    0
  })
}

pub spec fn borne_within(slices: [TimeSlice], nodes: [Node], activity: Int, charge: Charge) -> Int {
  slices.sum(slice => share_within(slice.shares, nodes, activity, charge))
}

pub spec fn left_idle(slices: [TimeSlice], charge: Charge) -> Int {
  slices.sum(slice => idle_of(slice, charge))
}

// The two lists have the same amounts of this charge, slice by slice and share by share.
pub spec fn are_alike_in(a: [TimeSlice], b: [TimeSlice], charge: Charge) -> Bool {
  a.size == b.size and every at, slice in a {
    slice.costs.of(charge) == b[at].costs.of(charge)
      and identical(running_of(slice.shares), running_of(b[at].shares))
      and parts_of(slice.shares, charge) == parts_of(b[at].shares, charge)
  }
}
