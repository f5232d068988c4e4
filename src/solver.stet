// The new solver, which finds where the pumps' combined curve crosses the pipes' curve. It knows
// only the curves, and has no exceptions.
import ./curves {
  Micrometers, can_produce, flow_against, head_at, is_enough, last_point, needed_head,
}
import ./jobs { CubicMetersPerHour, Flow, Job, Meters, Pipes, Pump }

// What one pump does: the flow that it passes, and the head that it works against.
pub data Duty { flow: Flow, head: Meters }

// `head` is what the pipes need at `flow`. There's a duty for each pump, in the job's order.
pub data Crossing { flow: Flow, head: Meters, duties: List<Duty> }

// Flows are found to the nearest liter per hour below the true crossing.
const resolution: Flow = 0.001

// Returns none if the curves don't cross before a pump's datasheet ends.
pub fn solve(job: Job) -> Crossing? {
  match job.arrangement {
    :single | :series => in_series(job.pumps, job.pipes)
    :parallel => in_parallel(job.pumps, job.pipes)
  }
}

// Returns the greatest flow up to `limit` that's deliverable, or zero if none is. The pumps' curves
// never rise and the pipes' never falls, so every flow below a deliverable one is deliverable too.
fn bisect(limit: Flow, is_deliverable: pure fn(Flow) -> Bool) -> Flow {
  claim result <= limit
  claim result == 0 or is_deliverable(result)
  claim result == limit or not is_deliverable(result + resolution)

  var low: Flow = 0, high = limit
  while low < high {
    invariant low <= high <= limit
    invariant low == 0 or is_deliverable(low)
    invariant high == limit or not is_deliverable(high + resolution)

    middle = Flow.units((low.units + high.units + 1) / 2)
    if is_deliverable(middle) { low = middle } else { high = middle - resolution }
  }

  low
}

fn series_head(pumps: [Pump], flow: Flow) -> Meters { pumps.sum(pump => head_at(pump.curve, flow)) }

// Pumps in series pass the same flow, and their heads add up. Returns none if they still have head
// to spare where one of their curves ends.
fn in_series(pumps: [Pump], pipes: Pipes) -> Crossing? {
  limit = pumps.map(pump => last_point(pump.curve).flow).min() else panic("a job has a pump")
  flow = bisect(limit, tried => series_head(pumps, tried).units >= needed_head(pipes, tried))
  if flow == limit and series_head(pumps, flow).units > needed_head(pipes, flow + resolution) {
    return none
  }

  Crossing {
    flow,
    head: Meters.units(Int(needed_head(pipes, flow))),
    duties: pumps.map(pump => Duty { flow, head: head_at(pump.curve, flow) }),
  }
}

fn parallel_flow(pumps: [Pump], head: Micrometers) -> CubicMetersPerHour {
  pumps.sum(pump => flow_against(pump.curve, head))
}

// Pumps in parallel work against the same head, and their flows add up. Returns none if that head
// is below the end of any pump's curve.
fn in_parallel(pumps: [Pump], pipes: Pipes) -> Crossing? {
  limit = Flow(pumps.sum(pump => last_point(pump.curve).flow))
  flow = bisect(limit, tried => parallel_flow(pumps, needed_head(pipes, tried)) >= tried)

  // The true crossing is between these two heads.
  low_head = needed_head(pipes, flow)
  high_head = needed_head(pipes, flow + resolution)
  if pumps.any(pump => last_point(pump.curve).head.units > high_head) { return none }

  shares = share_out(
    flow,
    least: pumps.map(pump => flow_against(pump.curve, high_head)),
    most: pumps.map(pump => flow_against(pump.curve, low_head)),
  )
  head = Meters.units(Int(low_head))
  Crossing { flow, head, duties: shares.map(share => Duty { flow: share, head }) }
}

// Splits a flow among the pumps. Each gets its least, and the rest goes in proportion to how much
// more each could give. The two are far apart where a curve is level, since the head then doesn't
// settle that pump's flow.
fn share_out(total: Flow, least: [Flow], most: [Flow]) -> List<Flow> {
  rest: CubicMetersPerHour = total - least.sum()
  if rest == 0 { return copy least }

  rooms = List.filled_by(least.size, i => (most[i] - least[i]).units)
  extras = rest.split_by_weights(rooms) else panic("together, the pumps can give the total")
  List.filled_by(least.size, i => Flow(least[i] + extras[i]))
}
