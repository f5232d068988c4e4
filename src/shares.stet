// Splits the flow among parallel pumps.
//
// The flow alone doesn't settle the head closely enough for that. Within its last liter, the pipes'
// head can pass a pump's highest, or a level stretch, and so change that pump's flow by any amount.
part of solver

const max_head = 10_000_000_000  // The greatest Head, in micrometers.

// Returns the head at the exact crossing, rounded down to the micrometer.
fn shared_head(pumps: [Pump], pipes: Pipes, flow: Flow) -> Head {
  proved require is_station(pumps), crosses_at(pumps, pipes, flow.units)
  claim never panics except ["deep recursion"]
  claim is_shared_head(pumps, pipes, result.units)

  below = needed_head(pipes, flow)
  above = needed_head(pipes, flow + resolution)
  var low = nearest_head(below), high = nearest_head(above)
  proof head_is_bracketed(pumps, pipes, flow.units, ratio(low.units))
  proof head_is_bracketed(pumps, pipes, flow.units, ratio(high.units + 1))
  proof head_is_in_range(pumps, pipes)
  proof less_is_faced(pumps, pipes, ratio(high.units + 1), ratio(low.units))
  while low < high {
    invariant faces(pumps, pipes, ratio(low.units))
    invariant not faces(pumps, pipes, ratio(high.units + 1))

    middle = Head.units((low.units + high.units + 1) / 2)
    if is_faced(pumps, pipes, middle) { low = middle } else { high = Head.units(middle.units - 1) }
  }

  low
}

// The pipes may need more or less than any Head, though not at the crossing.
fn nearest_head(needed: Fraction) -> Head { Head.units(Int(needed.whole.clamp(0, max_head))) }

// Each pump's exact flow is between its `lower` and its `upper`. No curve has a corner between
// them, so every pump is the same fraction of the way from one to the other.
data FlowLimits { lower: List<Fraction>, upper: List<Fraction> }

fn flow_limits(pumps: [Pump], pipes: Pipes, flow: Flow, head: Head) -> FlowLimits {
  proved require crosses_at(pumps, pipes, flow.units), is_shared_head(pumps, pipes, head.units)
  claim never panics except ["deep recursion"]
  claim every limit in result.lower { is_reading(limit) }
  claim every limit in result.upper { is_reading(limit) }
  claim are_lower_limits(pumps, pipes, flow.units, head.units, values(result.lower))
  claim are_upper_limits(pumps, pipes, flow.units, head.units, values(result.upper))
  claim each_at_most(values(result.lower), values(result.upper))

  starts = first_flows_against(pumps, head)
  below = needed_head(pipes, flow)
  above = needed_head(pipes, flow + resolution)

  // If the crossing is at just that head, the pumps run along any level stretches there. If the
  // pipes' curve is level too, they run to the ends of them.
  if compare_need(pipes, exact_sum(starts), head) <= 0 {
    proof lower_at_head(pumps, pipes, flow.units, head.units)
    proof upper_at_head(pumps, pipes, flow.units, head.units)
    ends = flows_against(pumps, Fraction(head.units))
    return FlowLimits { lower: if above.exceeds(head.units) { starts } else { ends }, upper: ends }
  }

  // It's a part of a micrometer higher, so they stop short of those stretches.
  top = if above.exceeds(head.units + 1) { Fraction(head.units + 1) } else { above }
  proof lower_above_head(pumps, pipes, flow.units, head.units, top.value())
  proof upper_above_head(pumps, pipes, flow.units, head.units)
  FlowLimits {
    lower: flows_against(pumps, top),
    upper: if below.exceeds(head.units) { flows_against(pumps, below) } else { starts },
  }
}

fn first_flows_against(pumps: [Pump], head: Head) -> List<Fraction> {
  claim never panics
  claim every flow in result { is_reading(flow) }
  claim values(result) == first_flows(pumps, head.units)

  pumps.map(pump => first_flow_against(pump.curve, head))
}

fn rounded_down(flows: [Fraction]) -> List<Flow> {
  proved require every flow in flows { is_reading(flow) }
  claim never panics
  claim are_floors(values(flows), result)
  claim every i, flow in result { flow.units == flows[i].whole }

  flows.map(flow => Flow.units(Int(flow.whole)))
}

// Returns each parallel pump's part of the flow at the crossing.
fn shares_of(pumps: [Pump], pipes: Pipes, flow: Flow) -> List<Flow> {
  proved require is_station(pumps), crosses_at(pumps, pipes, flow.units)
  claim never panics except ["deep recursion"]
  claim none_is_overpowered(pumps, pipes, result) and are_true_shares(pumps, pipes, result)

  // The true crossing is between these two heads.
  spec low_head = pipes_head(pipes, ratio(flow.units))
  spec high_head = pipes_head(pipes, ratio(flow.units + 1))
  claim result.size == pumps.size and 0 <= flow.units - result.sum().units < pumps.size
  claim every i, share in result {
    (share == 0 or can_produce(pumps[i].curve, share.units, low_head))
      and (result.sum() == flow
        or is_whole_share(pumps, pipes, pumps[i], share.units)
        or not can_produce(pumps[i].curve, share.units + 1, low_head))
      and not can_produce(pumps[i].curve, share.units + 1, high_head)
  }

  head = shared_head(pumps, pipes, flow)
  limits = flow_limits(pumps, pipes, flow, head)
  spec lower = values(limits.lower)
  spec upper = values(limits.upper)
  on_curves = rounded_flows(pumps, needed_head(pipes, flow))
  prove every i in 0..pumps.size { limits.upper[i].whole <= on_curves[i].units } by {
    in_order(ratio(limits.upper[i].whole), upper[i], pump_flows(pumps, low_head)[i])
  }

  shares = in_whole_liters(flow, limits, on_curves)
  proof rounded_flows_are_most(pumps, low_head, on_curves)
  proof near_shares_are_true(pumps, pipes, head.units, shares, lower, upper)
  proof near_shares_are_safe(pumps, pipes, shares, lower, upper)
  proof near_shares_are_busy(pumps, high_head, shares, lower, upper)
  proof ceilings_are_whole_shares(pumps, pipes, limits.upper)
  shares
}

// A share may be rounded up to make the total, but not past `on_curves`, which is the most that
// each pump can be shown to give.
fn in_whole_liters(flow: Flow, limits: FlowLimits, on_curves: [Flow]) -> List<Flow> {
  spec lower = values(limits.lower)
  spec upper = values(limits.upper)
  proved require each_at_most(lower, upper), 0 < on_curves.size, on_curves.size == upper.size
  proved require on_curves.sum() <= 10_000_000
  proved require every limit in limits.lower { is_reading(limit) }
  proved require every i, limit in limits.upper { 0 <= limit.whole <= on_curves[i].units }
  proved require not at_most(ratio(flow.units + 1), total(lower)),
    at_most(ratio(flow.units), total(upper))
  claim never panics
  claim are_near(result, lower, upper) and 0 <= flow.units - result.sum().units < result.size
  claim every i, share in result {
    share <= on_curves[i]
      and (result.sum() == flow
        or share == on_curves[i]
        or share.units == limits.upper[i].ceiling())
  }

  least = rounded_down(limits.lower)
  floors = rounded_down(limits.upper)
  most = List.filled_by(floors.size, i => {
    is_raised = limits.upper[i].rest > 0 and floors[i] < on_curves[i]
    if is_raised { Flow(floors[i] + resolution) } else { floors[i] }
  })

  proof floors_keep_order(lower, upper, least, floors)
  proof floors_are_close(lower, least)
  proof floors_are_close(upper, floors)
  prove least.sum() <= flow
  prove flow.units < floors.sum().units + floors.size
  prove floors.sum() <= most.sum() <= on_curves.sum()
  if most.sum() < flow { most } else { share_out(flow, least, most) }
}

// Splits a flow among the pumps. Each gets its least, and the rest goes in proportion to how much
// more each could give. The two are far apart where a curve is level, since the head then doesn't
// settle that pump's flow.
fn share_out(wanted: Flow, least: [Flow], most: [Flow]) -> List<Flow> {
  proved require least.size == most.size and every i in 0..least.size { least[i] <= most[i] }
  proved require least.sum() <= wanted <= most.sum()
  claim never panics
  claim result.size == most.size and every i, share in result { least[i] <= share <= most[i] }
  claim result.sum() == wanted

  rest: CubicMetersPerHour = wanted - least.sum()
  if rest == 0 { return copy least }

  rooms = List.filled_by(least.size, i => (most[i] - least[i]).units)
  extras = rest.split_by_weights(rooms) else panic("together, the pumps can give it")
  List.filled_by(least.size, i => Flow(least[i] + extras[i]))
}
