// The new solver, which finds where the pumps' combined curve crosses the pipes' curve. It knows
// only the curves, and has no exceptions.
import ./curves {
  Micrometers, can_produce, flow_against, head_at, is_enough, last_point, less_is_easier,
  needed_head, shutoff_is_highest,
}
import ./jobs { CubicMetersPerHour, Flow, Job, Meters, Pipes, Pump }

// What one pump does: the flow that it passes, and the head that it works against.
pub data Duty { flow: Flow, head: Meters }

// `head` is what the pipes need at `flow`. There's a duty for each pump, in the job's order.
pub data Crossing { flow: Flow, head: Meters, duties: List<Duty> }

// Flows are found to the nearest liter per hour below the true crossing.
const resolution: Flow = 0.001

spec fn is_within_curves(pumps: [Pump], duties: [Duty]) -> Bool {
  duties.size == pumps.size and every i, duty in duties {
    duty.flow == 0 or can_produce(pumps[i].curve, duty.flow.units, duty.head.units)
  }
}

spec fn flows_add_up(crossing: Crossing) -> Bool {
  crossing.duties.sum(duty => duty.flow) == crossing.flow
    and every duty in crossing.duties { duty.head == crossing.head }
}

spec fn heads_add_up(crossing: Crossing) -> Bool {
  (crossing.flow == 0 or crossing.duties.sum(duty => duty.head) >= crossing.head)
    and every duty in crossing.duties { duty.flow == crossing.flow }
}

// Returns none if the curves don't cross before a pump's datasheet ends.
pub fn solve(job: Job) -> Crossing? {
  // **No pump contributes flow against more head than it can produce at that flow.**
  claim if result is some(crossing) { is_within_curves(job.pumps, crossing.duties) }

  // Nor does one move anything against more than the top of its datasheet.
  claim if result is some(crossing) {
    every i, duty in crossing.duties {
      if duty.head > job.pumps[i].curve[0].head { duty.flow == 0 }
    }
  }

  // Those duties are the real ones: together, they push the whole flow through the pipes.
  claim if result is some(crossing) {
    is_enough(job.pipes, crossing.flow.units, crossing.head.units)
      and if job.arrangement is :parallel { flows_add_up(crossing) } else { heads_add_up(crossing) }
  }

  prove every pump in job.pumps {
    every flow: Int, head: Int {
      if can_produce(pump.curve, flow, head) { head <= pump.curve[0].head.units }
    }
  } by {
    shutoff_is_highest(pump.curve)
  }

  match job.arrangement {
    :single | :series => in_series(job.pumps, job.pipes)
    :parallel => in_parallel(job.pumps, job.pipes)
  }
}

// Returns the greatest flow up to `limit` that's deliverable, or zero if none is. The pumps' curves
// never rise and the pipes' never falls, so every flow below a deliverable one is deliverable too.
fn bisect(limit: Flow, is_deliverable: pure fn(Flow) -> Bool) -> Flow {
  claim result <= limit
  claim result == 0 or is_deliverable(result)
  claim result == limit or not is_deliverable(result + resolution)

  var low: Flow = 0, high = limit
  while low < high {
    // The crossing stays between the two ends.
    invariant low == 0 or is_deliverable(low)
    invariant high == limit or not is_deliverable(high + resolution)

    middle = Flow.units((low.units + high.units + 1) / 2)
    if is_deliverable(middle) { low = middle } else { high = middle - resolution }
  }

  low
}

fn series_head(pumps: [Pump], flow: Flow) -> Meters { pumps.sum(pump => head_at(pump.curve, flow)) }

// Pumps in series pass the same flow, and their heads add up. Returns none if they still have head
// to spare where one of their curves ends.
fn in_series(pumps: [Pump], pipes: Pipes) -> Crossing? {
  claim if result is some(crossing) {
    is_within_curves(pumps, crossing.duties)
      and is_enough(pipes, crossing.flow.units, crossing.head.units)
      and heads_add_up(crossing)
  }

  limit = pumps.map(pump => last_point(pump.curve).flow).min() else panic("a job has a pump")
  flow = bisect(limit, tried => series_head(pumps, tried).units >= needed_head(pipes, tried))
  if flow == limit and series_head(pumps, flow).units > needed_head(pipes, flow + resolution) {
    return none
  }

  Crossing {
    flow,
    head: Meters.units(Int(needed_head(pipes, flow))),
    duties: pumps.map(pump => Duty { flow, head: head_at(pump.curve, flow) }),
  }
}

fn flows_against(pumps: [Pump], head: Micrometers) -> List<Flow> {
  pumps.map(pump => flow_against(pump.curve, head))
}

// Pumps in parallel work against the same head, and their flows add up. Returns none if that head
// is below the end of any pump's curve.
fn in_parallel(pumps: [Pump], pipes: Pipes) -> Crossing? {
  claim if result is some(crossing) {
    is_within_curves(pumps, crossing.duties)
      and is_enough(pipes, crossing.flow.units, crossing.head.units)
      and flows_add_up(crossing)
  }

  limit = Flow(pumps.sum(pump => last_point(pump.curve).flow))

  // The sum is wide so that the prover needn't show that it can't overflow.
  flow = bisect(limit, tried => {
    flows_against(pumps, needed_head(pipes, tried)).sum(one => i128(one.units)) >= tried.units
  })

  // The true crossing is between these two heads.
  low_head = needed_head(pipes, flow)
  high_head = needed_head(pipes, flow + resolution)
  if pumps.any(pump => last_point(pump.curve).head.units > high_head) { return none }

  least = flows_against(pumps, high_head)
  most = flows_against(pumps, low_head)
  prove every i in 0..pumps.size { least[i] <= most[i] } by {
    if least[i] > 0 {
      less_is_easier(pumps[i].curve, least[i].units, high_head, least[i].units, low_head)
    }
  }

  prove least.sum() <= limit by {
    prove every i in 0..pumps.size { least[i] <= last_point(pumps[i].curve).flow }
  }

  shares = share_out(flow, least, most)
  head = Meters.units(Int(low_head))
  Crossing { flow, head, duties: shares.map(share => Duty { flow: share, head }) }
}

// Splits a flow among the pumps. Each gets its least, and the rest goes in proportion to how much
// more each could give. The two are far apart where a curve is level, since the head then doesn't
// settle that pump's flow.
fn share_out(total: Flow, least: [Flow], most: [Flow]) -> List<Flow> {
  proved require least.size == most.size and every i in 0..least.size { least[i] <= most[i] }
  proved require least.sum() <= total <= most.sum()
  claim result.size == most.size and every i, share in result { share <= most[i] }
  claim result.sum() == total

  rest: CubicMetersPerHour = total - least.sum()
  if rest == 0 { return copy least }

  rooms = List.filled_by(least.size, i => (most[i] - least[i]).units)
  extras = rest.split_by_weights(rooms) else panic("together, the pumps can give the total")
  List.filled_by(least.size, i => Flow(least[i] + extras[i]))
}
