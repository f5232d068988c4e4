part of solver

proof fn never_above_shutoff(pumps: [Pump]) {
  claim every pump in pumps {
    every flow: Int, head: Fraction {
      if can_produce(pump.curve, flow, head.value()) {
        at_most(head.value(), ratio(pump.curve[0].head.units))
      }
    }
  } by {
    curves.shutoff_is_highest(pump.curve, flow, head.value())
  }
}

// The pumps' curve never rises and the pipes' never falls, so they cross only once.
proof fn less_is_delivered(job: Job) {
  claim every less: Int, more: Int {
    if 0 < less <= more and delivers(job, more) { delivers(job, less) }
  } by {
    less_in_series(job.pumps, job.pipes, less, more)
    less_in_parallel(job.pumps, job.pipes, less, more)
  }
}

proof fn less_in_series(pumps: [Pump], pipes: Pipes, less: Int, more: Int) {
  require 0 <= less <= more
  claim if delivers_in_series(pumps, pipes, more) { delivers_in_series(pumps, pipes, less) }

  if more > series_end(pumps) { return }
  low = pumps.map(pump => pump_head(pump.curve, more))
  high = pumps.map(pump => pump_head(pump.curve, less))
  prove every i in 0..pumps.size { at_most(low[i], high[i]) } by {
    curves.pump_head_falls(pumps[i].curve, less, more)
  }

  fractions.total_keeps_order(low, high)
  in_order(pipes_head(pipes, ratio(less)), pipes_head(pipes, ratio(more)), total(low))
}

spec fn pump_flows(pumps: [Pump], head: Ratio) -> [Ratio] {
  pumps.map(pump => pump_flow(pump.curve, head))
}

proof fn flows_fall(pumps: [Pump], low: Ratio, high: Ratio) {
  require at_most(low, high)
  claim each_at_most(pump_flows(pumps, high), pump_flows(pumps, low))
  claim at_most(parallel_flow(pumps, high), parallel_flow(pumps, low))

  least = pump_flows(pumps, high)
  most = pump_flows(pumps, low)
  prove every i in 0..pumps.size { at_most(least[i], most[i]) } by {
    curves.pump_flow_falls(pumps[i].curve, low, high)
  }

  fractions.total_keeps_order(least, most)
}

proof fn less_in_parallel(pumps: [Pump], pipes: Pipes, less: Int, more: Int) {
  require 0 <= less <= more
  claim if delivers_in_parallel(pumps, pipes, more) { delivers_in_parallel(pumps, pipes, less) }

  low_head = pipes_head(pipes, ratio(less))
  high_head = pipes_head(pipes, ratio(more))
  flows_fall(pumps, low_head, high_head)
  in_order(ratio(less), ratio(more), parallel_flow(pumps, high_head))
}

proof fn parallel_is_limited(pumps: [Pump], pipes: Pipes, flow: Int) {
  claim if delivers_in_parallel(pumps, pipes, flow) {
    flow <= pumps.sum(pump => last_point(pump.curve).flow).units
  }

  head = pipes_head(pipes, ratio(flow))
  flows = pumps.map(pump => pump_flow(pump.curve, head))
  ends = pumps.map(pump => last_point(pump.curve).flow.units)
  limits = ends.map(whole => ratio(whole))
  prove every i in 0..pumps.size { at_most(flows[i], limits[i]) } by {
    curves.pump_flow_is_on_curve(pumps[i].curve, head)
  }

  fractions.total_keeps_order(flows, limits)
  fractions.total_of_wholes(ends)
  in_order(ratio(flow), total(flows), ratio(ends.sum()))
}

spec fn are_floors(exact: [Ratio], flows: [Flow]) -> Bool {
  exact.size == flows.size and every i in 0..exact.size { rounds_down_to(exact[i], flows[i].units) }
}

proof fn floors_are_close(exact: [Ratio], flows: [Flow]) {
  require exact.size > 0, are_floors(exact, flows)
  claim at_most(ratio(flows.sum().units), total(exact))
  claim not at_most(ratio(flows.sum().units + flows.size), total(exact))

  fractions.total_when_rounded(exact, flows.map(flow => flow.units))
}

proof fn rounded_flows_are_most(pumps: [Pump], head: Ratio, flows: [Flow]) {
  require are_floors(pump_flows(pumps, head), flows)
  claim every i in 0..pumps.size {
    every flow: Int {
      if flow > 0 {
        can_produce(pumps[i].curve, flow, head) == (flow <= flows[i].units)
      }
    }
  } by {
    curves.pump_flow_is_most(pumps[i].curve, flow, head)
  }
}
