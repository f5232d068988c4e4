// The new solver, which finds where the pumps' combined curve crosses the pipes' curve. It knows
// only the curves, and has no exceptions.
import ./curves {
  can_produce, flow_against, head_at, last_point, needed_head, needs_at_least, pipes_head,
}
import ./fractions { BigFraction, Fraction, at_most, exact_sum, ratio, reaches, total }
import ./jobs { CubicMetersPerHour, Flow, Job, Pipes, Pump }

// What one pump does: the flow that it passes, and the head that it works against, in micrometers.
pub data Duty { flow: Flow, head: Fraction }

// `head` is what the pipes need at `flow`. There's a duty for each pump, in the job's order.
pub data Crossing { flow: Flow, head: Fraction, duties: List<Duty> }

// Flows are found to the nearest liter per hour below the true crossing.
const resolution: Flow = 0.001

spec fn is_within_curves(pumps: [Pump], duties: [Duty]) -> Bool {
  duties.size == pumps.size and every i, duty in duties {
    duty.flow == 0 or can_produce(pumps[i].curve, duty.flow.units, duty.head.value())
  }
}

// Each pump's flow is rounded down, so they can fall short of the total, by less than a liter for
// each pump. They only do so if none of them could give a liter more.
spec fn flows_add_up(pumps: [Pump], crossing: Crossing) -> Bool {
  missing = crossing.flow.units - crossing.duties.sum(duty => duty.flow.units)
  crossing.duties.size == pumps.size
    and 0 <= missing < pumps.size
    and every i, duty in crossing.duties {
      duty.head == crossing.head
        and (missing == 0
          or not can_produce(pumps[i].curve, duty.flow.units + 1, duty.head.value()))
    }
}

spec fn heads_add_up(crossing: Crossing) -> Bool {
  together = total(crossing.duties.map(duty => duty.head.value()))
  (crossing.flow == 0 or at_most(crossing.head.value(), together))
    and every duty in crossing.duties { duty.flow == crossing.flow }
}

// Returns none if the curves don't cross before a pump's datasheet ends.
pub fn solve(job: Job) -> Crossing? {
  // **No pump contributes flow against more head than it can produce at that flow.**
  claim if result is some(crossing) { is_within_curves(job.pumps, crossing.duties) }

  // Nor does one move anything against more than the top of its datasheet.
  claim if result is some(crossing) {
    every i, duty in crossing.duties {
      duty.flow == 0 or at_most(duty.head.value(), ratio(job.pumps[i].curve[0].head.units))
    }
  }

  // Those duties are the real ones: together, they push the whole flow through the pipes.
  claim if result is some(crossing) {
    crossing.head.value() == pipes_head(job.pipes, ratio(crossing.flow.units))
      and if job.arrangement is :parallel {
        flows_add_up(job.pumps, crossing)
      } else {
        heads_add_up(crossing)
      }
  }

  match job.arrangement {
    :single | :series => in_series(job.pumps, job.pipes)
    :parallel => in_parallel(job.pumps, job.pipes)
  }
}

// Returns the greatest flow up to `limit` that's deliverable, or zero if none is. The pumps' curves
// never rise and the pipes' never falls, so every flow below a deliverable one is deliverable too.
fn bisect(limit: Flow, is_deliverable: pure fn(Flow) -> Bool) -> Flow {
  claim result <= limit
  claim result == 0 or is_deliverable(result)
  claim result == limit or not is_deliverable(result + resolution)

  var low: Flow = 0, high = limit
  while low < high {
    // The crossing stays between the two ends.
    invariant low == 0 or is_deliverable(low)
    invariant high == limit or not is_deliverable(high + resolution)

    middle = Flow.units((low.units + high.units + 1) / 2)
    if is_deliverable(middle) { low = middle } else { high = middle - resolution }
  }

  low
}

fn heads_at(pumps: [Pump], flow: Flow) -> List<Fraction> {
  pumps.map(pump => head_at(pump.curve, flow))
}

// Pumps in series pass the same flow, and their heads add up. Returns none if they still have head
// to spare where one of their curves ends.
fn in_series(pumps: [Pump], pipes: Pipes) -> Crossing? {
  limit = pumps.map(pump => last_point(pump.curve).flow).min() else panic("a job has a pump")
  flow = bisect(limit, tried => reaches(heads_at(pumps, tried), needed_head(pipes, tried)))
  head = needed_head(pipes, flow)
  heads = heads_at(pumps, flow)
  if flow == limit and not exact_sum(heads).is_at_most(BigFraction.of(head)) { return none }

  Crossing { flow, head, duties: heads.map(own => Duty { flow, head: own }) }
}

fn flows_against(pumps: [Pump], head: Fraction) -> List<Fraction> {
  pumps.map(pump => flow_against(pump.curve, head))
}

fn rounded_flows(pumps: [Pump], head: Fraction) -> List<Flow> {
  pumps.map(pump => Flow.units(Int(flow_against(pump.curve, head).whole)))
}

// Says whether the pipes hold the head up to where the first of the pumps' curves ends.
fn stays_on_curves(pumps: [Pump], pipes: Pipes) -> Bool {
  lowest = pumps.map(pump => last_point(pump.curve).head).max() else panic("a job has a pump")
  needs_at_least(pipes, exact_sum(flows_against(pumps, Fraction(lowest.units))), lowest)
}

// Pumps in parallel work against the same head, and their flows add up. Returns none if that head
// is below the end of any pump's curve.
fn in_parallel(pumps: [Pump], pipes: Pipes) -> Crossing? {
  if not stays_on_curves(pumps, pipes) { return none }

  limit = Flow(pumps.sum(pump => last_point(pump.curve).flow))
  flow = bisect(limit, tried => {
    reaches(flows_against(pumps, needed_head(pipes, tried)), Fraction(tried.units))
  })

  // The true crossing is between these two heads.
  head = needed_head(pipes, flow)
  least = rounded_flows(pumps, needed_head(pipes, flow + resolution))
  most = rounded_flows(pumps, head)

  // A pump is never rounded up to make the total, since that would put it above its curve.
  shares = if most.sum() < flow { most } else { share_out(flow, least, most) }
  Crossing { flow, head, duties: shares.map(share => Duty { flow: share, head }) }
}

// Splits a flow among the pumps. Each gets its least, and the rest goes in proportion to how much
// more each could give. The two are far apart where a curve is level, since the head then doesn't
// settle that pump's flow.
fn share_out(wanted: Flow, least: [Flow], most: [Flow]) -> List<Flow> {
  proved require least.size == most.size and every i in 0..least.size { least[i] <= most[i] }
  proved require least.sum() <= wanted <= most.sum()
  claim result.size == most.size and every i, share in result { share <= most[i] }
  claim result.sum() == wanted

  rest: CubicMetersPerHour = wanted - least.sum()
  if rest == 0 { return copy least }

  rooms = List.filled_by(least.size, i => (most[i] - least[i]).units)
  extras = rest.split_by_weights(rooms) else panic("together, the pumps can give it")
  List.filled_by(least.size, i => Flow(least[i] + extras[i]))
}
