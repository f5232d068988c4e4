// The new solver, which finds where the pumps' combined curve crosses the pipes' curve. It knows
// only the curves, and has no exceptions.
import ./curves { can_produce, head_at, is_enough, last_point, needed_head }
import ./jobs { Flow, Head, Meters, Pipes, Pump }

// What one pump does: the flow that it passes, and the head that it works against.
pub data Duty { flow: Flow, head: Meters }

// `head` is what the pipes need at `flow`. There's a duty for each pump, in the job's order.
pub data Crossing { flow: Flow, head: Meters, duties: List<Duty> }

// Flows are found to the nearest liter per hour below the true crossing.
const resolution: Flow = 0.001

// Returns the greatest flow up to `limit` that's deliverable, or zero if none is. The pumps' curves
// never rise and the pipes' never falls, so every flow below a deliverable one is deliverable too.
fn bisect(limit: Flow, is_deliverable: pure fn(Flow) -> Bool) -> Flow {
  claim result <= limit
  claim result == 0 or is_deliverable(result)
  claim result == limit or not is_deliverable(result + resolution)

  var low: Flow = 0, high = limit
  while low < high {
    invariant low <= high <= limit
    invariant low == 0 or is_deliverable(low)
    invariant high == limit or not is_deliverable(high + resolution)

    middle = Flow.units((low.units + high.units + 1) / 2)
    if is_deliverable(middle) { low = middle } else { high = middle - resolution }
  }

  low
}

fn series_head(pumps: [Pump], flow: Flow) -> Meters { pumps.sum(pump => head_at(pump.curve, flow)) }

// Pumps in series pass the same flow, and their heads add up. Returns none if they still have head
// to spare where one of their curves ends.
pub fn in_series(pumps: [Pump], pipes: Pipes) -> Crossing? {
  limit = pumps.map(pump => last_point(pump.curve).flow).min() else panic("a job has a pump")
  flow = bisect(limit, tried => series_head(pumps, tried).units >= needed_head(pipes, tried))
  if flow == limit and series_head(pumps, flow).units > needed_head(pipes, flow + resolution) {
    return none
  }

  Crossing {
    flow,
    head: Meters.units(Int(needed_head(pipes, flow))),
    duties: pumps.map(pump => Duty { flow, head: head_at(pump.curve, flow) }),
  }
}
