part of solver

spec fn crosses_at(pumps: [Pump], pipes: Pipes, flow: Int) -> Bool {
  flow >= 0
    and faces(pumps, pipes, ratio(parallel_end(pumps)))
    and (flow == 0 or delivers_in_parallel(pumps, pipes, flow))
    and not delivers_in_parallel(pumps, pipes, flow + 1)
}

spec fn is_shared_head(pumps: [Pump], pipes: Pipes, head: Int) -> Bool {
  faces(pumps, pipes, ratio(head)) and not faces(pumps, pipes, ratio(head + 1))
}

spec fn first_flows(pumps: [Pump], head: Int) -> [Ratio] {
  pumps.map(pump => first_flow(pump.curve, head))
}

proof fn first_flows_are_less(pumps: [Pump], head: Int, low: Ratio) {
  require at_most(low, ratio(head))

  spec firsts = first_flows(pumps, head)
  claim each_at_most(firsts, pump_flows(pumps, low))
  claim at_most(total(firsts), parallel_flow(pumps, low))

  flows = pump_flows(pumps, low)
  prove every i in 0..pumps.size { at_most(firsts[i], flows[i]) } by {
    curves.first_flow_is_between(pumps[i].curve, head, low)
  }

  fractions.total_keeps_order(firsts, flows)
}

proof fn first_flows_are_more(pumps: [Pump], head: Int, high: Ratio) {
  require not at_most(high, ratio(head))

  spec firsts = first_flows(pumps, head)
  claim each_at_most(pump_flows(pumps, high), firsts)
  claim at_most(parallel_flow(pumps, high), total(firsts))

  flows = pump_flows(pumps, high)
  prove every i in 0..pumps.size { at_most(flows[i], firsts[i]) } by {
    curves.first_flow_is_between(pumps[i].curve, head, high)
  }

  fractions.total_keeps_order(flows, firsts)
}

proof fn nothing_runs_backward(pumps: [Pump], head: Ratio) {
  claim parallel_flow(pumps, head).top >= 0

  flows = pump_flows(pumps, head)
  prove every i in 0..pumps.size { flows[i].top >= 0 }

  fractions.total_keeps_sign(flows)
}

proof fn less_is_faced(pumps: [Pump], pipes: Pipes, low: Ratio, high: Ratio) {
  claim if at_most(low, high) and faces(pumps, pipes, high) { faces(pumps, pipes, low) }

  if not at_most(low, high) { return }
  least = parallel_flow(pumps, high)
  most = parallel_flow(pumps, low)
  flows_fall(pumps, low, high)
  nothing_runs_backward(pumps, high)
  curves.pipes_head_rises(pipes, least, most)
  in_order(high, pipes_head(pipes, least), pipes_head(pipes, most))
}

proof fn head_is_in_range(pumps: [Pump], pipes: Pipes) {
  require faces(pumps, pipes, ratio(parallel_end(pumps)))
  claim faces(pumps, pipes, ratio(0)) and not faces(pumps, pipes, ratio(max_head + 1))

  less_is_faced(pumps, pipes, ratio(0), ratio(parallel_end(pumps)))
  flows = pump_flows(pumps, ratio(max_head + 1))
  prove every i in 0..pumps.size { flows[i].top == 0 }
  fractions.total_keeps_sign(flows)
}

// The pumps face the head that the pipes need at the rounded flow.
proof fn low_head_is_faced(pumps: [Pump], pipes: Pipes, flow: Int) {
  require crosses_at(pumps, pipes, flow)

  spec low = pipes_head(pipes, ratio(flow))
  claim faces(pumps, pipes, low) and at_most(ratio(flow), parallel_flow(pumps, low))

  nothing_runs_backward(pumps, low)
  curves.pipes_head_rises(pipes, ratio(flow), parallel_flow(pumps, low))
}

proof fn head_is_bracketed(pumps: [Pump], pipes: Pipes, flow: Int, head: Ratio) {
  require crosses_at(pumps, pipes, flow)

  spec low = pipes_head(pipes, ratio(flow))
  spec high = pipes_head(pipes, ratio(flow + 1))
  claim if at_most(head, low) { faces(pumps, pipes, head) }
  claim if faces(pumps, pipes, head) { at_most(head, high) }

  low_head_is_faced(pumps, pipes, flow)
  less_is_faced(pumps, pipes, head, low)
  if not at_most(head, high) {
    given = parallel_flow(pumps, head)
    flows_fall(pumps, high, head)
    nothing_runs_backward(pumps, head)
    in_order(given, parallel_flow(pumps, high), ratio(flow + 1))
    curves.pipes_head_rises(pipes, given, ratio(flow + 1))
  }
}

spec fn are_lower_limits(
  pumps: [Pump],
  pipes: Pipes,
  flow: Int,
  head: Int,
  lower: [Ratio],
) -> Bool {
  not at_most(ratio(flow + 1), total(lower))
    and each_at_most(pump_flows(pumps, pipes_head(pipes, ratio(flow + 1))), lower)
    and each_at_most(pump_flows(pumps, ratio(head + 1)), lower)
}

spec fn are_upper_limits(
  pumps: [Pump],
  pipes: Pipes,
  flow: Int,
  head: Int,
  upper: [Ratio],
) -> Bool {
  at_most(ratio(flow), total(upper))
    and each_at_most(upper, pump_flows(pumps, pipes_head(pipes, ratio(flow))))
    and each_at_most(upper, pump_flows(pumps, ratio(head)))
    and covers_true_flows(pumps, pipes, upper)
    and omits_overpowered(pumps, pipes, upper)
}

spec fn covers_true_flows(pumps: [Pump], pipes: Pipes, upper: [Ratio]) -> Bool {
  every head: Ratio {
    if not faces(pumps, pipes, head) { each_at_most(pump_flows(pumps, head), upper) }
  }
}

spec fn omits_overpowered(pumps: [Pump], pipes: Pipes, upper: [Ratio]) -> Bool {
  upper.size == pumps.size and every i in 0..pumps.size {
    if upper[i].top > 0 { faces_at_most(pumps, pipes, pumps[i].curve[0].head.units) }
  }
}

spec fn faces_at_most(pumps: [Pump], pipes: Pipes, limit: Int) -> Bool {
  every head: Ratio {
    if faces(pumps, pipes, head) { at_most(head, ratio(limit)) }
  }
}

proof fn faced_flows_cover(pumps: [Pump], pipes: Pipes, faced: Ratio) {
  require faces(pumps, pipes, faced)
  claim covers_true_flows(pumps, pipes, pump_flows(pumps, faced))

  prove every head: Ratio {
    if not faces(pumps, pipes, head) {
      each_at_most(pump_flows(pumps, head), pump_flows(pumps, faced))
    }
  } by {
    less_is_faced(pumps, pipes, head, faced)
    flows_fall(pumps, faced, head)
  }
}

// Says whether the pipes need no more than this head where the pumps first come down to it.
spec fn comes_down_to(pumps: [Pump], pipes: Pipes, head: Int) -> Bool {
  at_most(pipes_head(pipes, total(first_flows(pumps, head))), ratio(head))
}

proof fn no_more_is_faced(pumps: [Pump], pipes: Pipes, head: Int, other: Ratio) {
  require comes_down_to(pumps, pipes, head)
  claim if faces(pumps, pipes, other) { at_most(other, ratio(head)) }

  if at_most(other, ratio(head)) { return }
  given = parallel_flow(pumps, other)
  first = total(first_flows(pumps, head))
  first_flows_are_more(pumps, head, other)
  nothing_runs_backward(pumps, other)
  curves.pipes_head_rises(pipes, given, first)
  in_order(other, pipes_head(pipes, given), pipes_head(pipes, first))
}

proof fn upper_at_head(pumps: [Pump], pipes: Pipes, flow: Int, head: Int) {
  require crosses_at(pumps, pipes, flow), is_shared_head(pumps, pipes, head)
  require comes_down_to(pumps, pipes, head)

  spec ends = pump_flows(pumps, ratio(head))
  claim are_upper_limits(pumps, pipes, flow, head, ends)

  low = pipes_head(pipes, ratio(flow))
  low_head_is_faced(pumps, pipes, flow)
  no_more_is_faced(pumps, pipes, head, low)
  flows_fall(pumps, low, ratio(head))
  if not at_most(ratio(flow), total(ends)) {
    nothing_runs_backward(pumps, ratio(head))
    curves.pipes_head_rises(pipes, total(ends), ratio(flow))
    in_order(ratio(head), pipes_head(pipes, total(ends)), low)
    flows_fall(pumps, ratio(head), low)
  }

  faced_flows_cover(pumps, pipes, ratio(head))

  only_strong_pumps_run(pumps, pipes, head, ends)
}

proof fn only_strong_pumps_run(pumps: [Pump], pipes: Pipes, head: Int, flows: [Ratio]) {
  require faces_at_most(pumps, pipes, head), flows.size == pumps.size
  require every i in 0..pumps.size {
    if flows[i].top > 0 { pumps[i].curve[0].head.units >= head }
  }

  claim omits_overpowered(pumps, pipes, flows)
}

proof fn lower_at_head(pumps: [Pump], pipes: Pipes, flow: Int, head: Int) {
  require crosses_at(pumps, pipes, flow), is_shared_head(pumps, pipes, head)
  require comes_down_to(pumps, pipes, head)

  spec ends = pump_flows(pumps, ratio(head))
  spec high = pipes_head(pipes, ratio(flow + 1))
  spec lower = if at_most(high, ratio(head)) { ends } else { first_flows(pumps, head) }
  claim are_lower_limits(pumps, pipes, flow, head, lower) and each_at_most(lower, ends)

  head_is_bracketed(pumps, pipes, flow, ratio(head))
  if at_most(high, ratio(head)) {
    flows_fall(pumps, ratio(head), high)
    flows_fall(pumps, high, ratio(head))
    flows_fall(pumps, ratio(head), ratio(head + 1))
    in_order(ratio(flow + 1), total(ends), parallel_flow(pumps, high))
  } else {
    first_flows_are_less(pumps, head, ratio(head))
    first_flows_are_more(pumps, head, high)
    first_flows_are_more(pumps, head, ratio(head + 1))
    if at_most(ratio(flow + 1), total(lower)) {
      curves.pipes_head_rises(pipes, ratio(flow + 1), total(lower))
    }
  }
}

proof fn first_flows_are_enough(pumps: [Pump], pipes: Pipes, flow: Int, head: Int) {
  require not comes_down_to(pumps, pipes, head),
    at_most(pipes_head(pipes, ratio(flow)), ratio(head))

  spec first = total(first_flows(pumps, head))
  claim at_most(ratio(flow), first)

  first_flows_are_more(pumps, head, ratio(head + 1))
  nothing_runs_backward(pumps, ratio(head + 1))
  if not at_most(ratio(flow), first) {
    curves.pipes_head_rises(pipes, first, ratio(flow))
    in_order(pipes_head(pipes, first), pipes_head(pipes, ratio(flow)), ratio(head))
  }
}

proof fn upper_above_head(pumps: [Pump], pipes: Pipes, flow: Int, head: Int) {
  require crosses_at(pumps, pipes, flow), is_shared_head(pumps, pipes, head)
  require not comes_down_to(pumps, pipes, head)

  spec low = pipes_head(pipes, ratio(flow))
  spec upper = if at_most(low, ratio(head)) {
    first_flows(pumps, head)
  } else {
    pump_flows(pumps, low)
  }

  claim are_upper_limits(pumps, pipes, flow, head, upper)

  prove every other: Ratio {
    if faces(pumps, pipes, other) { at_most(other, ratio(head + 1)) }
  } by {
    less_is_faced(pumps, pipes, ratio(head + 1), other)
  }

  only_strong_pumps_run(pumps, pipes, head + 1, upper)
  if at_most(low, ratio(head)) {
    first_flows_are_enough(pumps, pipes, flow, head)
    first_flows_are_less(pumps, head, low)
    first_flows_are_less(pumps, head, ratio(head))
    prove every other: Ratio {
      if not faces(pumps, pipes, other) { each_at_most(pump_flows(pumps, other), upper) }
    } by {
      first_flows_are_more(pumps, head, other)
    }
  } else {
    low_head_is_faced(pumps, pipes, flow)
    flows_fall(pumps, ratio(head), low)
    faced_flows_cover(pumps, pipes, low)
  }
}

proof fn lower_above_head(pumps: [Pump], pipes: Pipes, flow: Int, head: Int, top: Ratio) {
  require crosses_at(pumps, pipes, flow), is_shared_head(pumps, pipes, head)
  require not comes_down_to(pumps, pipes, head)

  spec low = pipes_head(pipes, ratio(flow))
  spec high = pipes_head(pipes, ratio(flow + 1))
  spec next = ratio(head + 1)

  require top == if at_most(high, next) { high } else { next }

  spec lower = pump_flows(pumps, top)
  claim are_lower_limits(pumps, pipes, flow, head, lower)
  claim each_at_most(lower, first_flows(pumps, head))
    and each_at_most(lower, pump_flows(pumps, low))

  if at_most(high, ratio(head)) {
    first_flows_are_enough(pumps, pipes, flow + 1, head)
    first_flows_are_less(pumps, head, high)
    in_order(ratio(flow + 1), total(first_flows(pumps, head)), parallel_flow(pumps, high))
  }

  first_flows_are_more(pumps, head, top)
  head_is_bracketed(pumps, pipes, flow, next)
  curves.pipes_head_rises(pipes, ratio(flow), ratio(flow + 1))
  flows_fall(pumps, low, top)
  flows_fall(pumps, top, high)
  flows_fall(pumps, top, next)
  if at_most(ratio(flow + 1), total(lower)) {
    in_order(next, high, pipes_head(pipes, total(lower)))
  }
}

// Each share is less than a liter outside its limits.
spec fn are_near(shares: [Flow], lower: [Ratio], upper: [Ratio]) -> Bool {
  lower.size == shares.size and upper.size == shares.size and every i, share in shares {
    not at_most(ratio(share.units + 1), lower[i]) and not at_most(upper[i], ratio(share.units - 1))
  }
}

proof fn near_shares_are_true(
  pumps: [Pump],
  pipes: Pipes,
  head: Int,
  shares: [Flow],
  lower: [Ratio],
  upper: [Ratio],
) {
  require is_shared_head(pumps, pipes, head), are_near(shares, lower, upper)
  require each_at_most(pump_flows(pumps, ratio(head + 1)), lower)
  require each_at_most(upper, pump_flows(pumps, ratio(head)))
  claim are_true_shares(pumps, pipes, shares)

  prove every other: Int {
    every i in 0..pumps.size {
      if faces(pumps, pipes, ratio(other)) {
        not at_most(pump_flow(pumps[i].curve, ratio(other)), ratio(shares[i].units - 1))
      }
    }
  } by {
    curve = pumps[i].curve
    less_is_faced(pumps, pipes, ratio(head + 1), ratio(other))
    in_order(upper[i], pump_flow(curve, ratio(head)), pump_flow(curve, ratio(other)))
  }

  prove every other: Int {
    every i in 0..pumps.size {
      if not faces(pumps, pipes, ratio(other)) {
        not at_most(ratio(shares[i].units + 1), pump_flow(pumps[i].curve, ratio(other)))
      }
    }
  } by {
    curve = pumps[i].curve
    less_is_faced(pumps, pipes, ratio(other), ratio(head))
    curves.pump_flow_falls(curve, ratio(head + 1), ratio(other))
    in_order(ratio(shares[i].units + 1), pump_flow(curve, ratio(other)), lower[i])
  }
}

proof fn near_shares_are_safe(
  pumps: [Pump],
  pipes: Pipes,
  shares: [Flow],
  lower: [Ratio],
  upper: [Ratio],
) {
  require are_near(shares, lower, upper), omits_overpowered(pumps, pipes, upper)
  claim none_is_overpowered(pumps, pipes, shares)
}

proof fn near_shares_are_busy(
  pumps: [Pump],
  high: Ratio,
  shares: [Flow],
  lower: [Ratio],
  upper: [Ratio],
) {
  require are_near(shares, lower, upper), each_at_most(pump_flows(pumps, high), lower)
  claim every i in 0..pumps.size { not can_produce(pumps[i].curve, shares[i].units + 1, high) } by {
    curves.pump_flow_is_most(pumps[i].curve, shares[i].units + 1, high)
    in_order(ratio(shares[i].units + 1), pump_flow(pumps[i].curve, high), lower[i])
  }
}

proof fn ceilings_are_whole_shares(pumps: [Pump], pipes: Pipes, upper: [Fraction]) {
  require covers_true_flows(pumps, pipes, values(upper)), upper.size == pumps.size
  claim every i in 0..pumps.size { is_whole_share(pumps, pipes, pumps[i], upper[i].ceiling()) }

  prove every i in 0..pumps.size {
    every head: Ratio {
      if not faces(pumps, pipes, head) {
        at_most(pump_flow(pumps[i].curve, head), ratio(upper[i].ceiling()))
      }
    }
  } by {
    prove at_most(pump_flows(pumps, head)[i], values(upper)[i])
    in_order(pump_flow(pumps[i].curve, head), upper[i].value(), ratio(upper[i].ceiling()))
  }
}

proof fn floors_keep_order(less: [Ratio], more: [Ratio], least: [Flow], most: [Flow]) {
  require each_at_most(less, more), are_floors(less, least), are_floors(more, most)
  claim every i in 0..least.size { least[i] <= most[i] }
}
