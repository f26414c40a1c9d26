part of proved

proof fn shares_keep_to_full_draw(
  slice: TimeSlice,
  reading: Reading,
  busy: Int,
  nodes: [Node],
  machine: Machine,
) {
  require is_valid_machine(machine),
    reading.used > 0,
    reading.start <= slice.start < slice.end <= reading.end
  require follows_draws(usage_in(slice, nodes, machine), reading, busy, machine)
  require has_no_offsets(slice), keep_to_weights(slice.shares, nodes)
  require every share in slice.shares { share.weight > 0 }
  claim keeps_to_full_draw(slice, reading, machine)

  spec usage = usage_in(slice, nodes, machine)
  spec load = outermost_weight(running_of(slice.shares), nodes)
  prove every each in running_of(slice.shares) { each.weight > 0 }
  all_keep_to_full_draw(usage, reading, busy, machine)
  prove every share in slice.shares {
    is_within_full_draw(
      magnitude(share.costs.usage.billionths) - 2 - slice.shares.size,
      share.weight,
      usage.micros,
      reading,
      machine,
    )
  } by {
    prove magnitude(share.costs.usage.billionths) <= unsigned_shares(slice.shares, :usage)
    one_keeps_to_full_draw(
      share.costs.usage.billionths, share.weight, load, slice.shares.size, usage, reading, machine,
    )
  }
}

// Resting and working use together come to no more than the full draw, for the part that's filled.
proof fn all_keep_to_full_draw(usage: Usage, reading: Reading, busy: Int, machine: Machine) {
  require is_valid_machine(machine), reading.used > 0, reading.start < reading.end
  require usage.micros > 0, usage.filled >= 0, follows_draws(usage, reading, busy, machine)
  claim is_within_full_draw(
    magnitude(usage.borne) - 2,
    usage.filled,
    usage.micros,
    reading,
    machine,
  )

  if usage.filled > 0 {
    spec uses = uses_of(reading, busy, machine)
    spec room = length_of(reading) * machine.capacity
    spec rate = uses.resting * busy + uses.working * room
    prove busy > 0

    // Resting use is at most the resting draw, and working use at most the rest of the full draw.
    prove 0 <= rate <= machine.full_draw * room * busy
    at_highest_rate(
      usage.borne,
      reading.cost * billion,
      usage.micros * usage.filled,
      rate,
      machine.full_draw,
      uses.whole(),
      room * busy,
    )
  }
}

proof fn at_highest_rate(
  borne: Int,
  cost: Int,
  time: Int,
  rate: Int,
  draw: Int,
  used: Int,
  scale: Int,
) {
  require time >= 0, scale > 0, used > 0, 0 <= rate <= draw * scale
  require is_near(borne, cost * time * rate, used * scale, 2)
  claim (magnitude(borne) - 2) * used <= magnitude(cost) * time * draw

  prove (magnitude(borne) - 2) * used * scale <= magnitude(cost) * time * rate
}

proof fn one_keeps_to_full_draw(
  part: Int,
  weight: Int,
  load: Int,
  slack: Int,
  usage: Usage,
  reading: Reading,
  machine: Machine,
) {
  require is_valid_machine(machine), reading.used > 0, usage.micros > 0
  require weight > 0,
    0 <= usage.filled <= load,
    slack >= 0,
    magnitude(part) <= magnitude(usage.borne)
  require is_at_most(part, usage.borne, weight, load, slack)
  require is_within_full_draw(
    magnitude(usage.borne) - 2,
    usage.filled,
    usage.micros,
    reading,
    machine,
  )
  claim is_within_full_draw(magnitude(part) - 2 - slack, weight, usage.micros, reading, machine)

  spec used = reading.used * machine.capacity * 3_600_000_000
  spec most = magnitude(reading.cost) * billion * machine.full_draw * usage.micros
  spec (mine, all) = (magnitude(part) - 2 - slack, magnitude(usage.borne) - 2)
  prove used > 0 and most >= 0
  if weight < load {
    scales_down(mine, all, weight, load, most, used)
  } else {
    // A child may outweigh everything that's outermost, but it can't bear more than they do.
    mul_monotonic(mine, all, used)
  }
}

// With a shortest span or without, the slices are made from the same pieces.
proof fn only_the_loads_differ(
  machine: Machine?,
  shortest: Duration,
  bill: Bill,
  spans: [Span],
  charge: Charge,
) {
  require charge is not :peak
  claim if attribute_with(machine, shortest, bill, spans) returns report
      and attribute_with(machine, 0s, bill, spans) returns plain {
    are_alike_in(report.slices, plain.slices, charge)
      and (report.unexplained == plain.unexplained or report.idle.usage != plain.idle.usage)
      and identical(nodes_of(report.activities), nodes_of(plain.activities))
  }

  if shortest > 0s
      and attribute_with(machine, shortest, bill, spans) returns report
      and attribute_with(machine, 0s, bill, spans) returns plain {
    spec nodes = tree_of(owners_of(spans))
    spec changes = changes_of(spans, nodes)
    if in_time_order(bill.readings) returns readings
        and pieces_of(readings, changes, nodes, machine) returns pieces {
      spec loads = loads_of(pieces, changes, nodes, shortest)
      slices_agree(
        pieces,
        loads,
        loads_of(pieces, changes, nodes, 0s),
        bill,
        nodes,
        machine,
        charge,
      )
      prove are_alike_in(report.slices, plain.slices, charge)
    }
  }
}

spec fn totals_in(report: Report) -> Totals {
  Totals { metered: report.metered, idle: report.idle, activities: report.activities }
}
