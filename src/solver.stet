// The new solver, which finds where the pumps' combined curve crosses the pipes' curve. It knows
// only the curves, and has no exceptions.
import ./curves {
  can_produce, compare_need, first_flow, first_flow_against, flow_against, head_at, last_point,
  needed_head, pipes_head, pump_flow, pump_head,
}
import ./fractions {
  BigFraction, Fraction, Ratio, at_most, each_at_most, exact_sum, in_order, is_reading, ratio,
  reaches, rounds_down_to, total, values,
}
import ./jobs { CubicMetersPerHour, Flow, Head, Job, Pipes, Pump }

part shares, proofs/solver, proofs/shares

// What one pump does: the flow that it passes, and the head that it works against, in micrometers.
pub data Duty { flow: Flow, head: Fraction }

// `head` is what the pipes need at `flow`. There's a duty for each pump, in the job's order.
pub data Crossing { flow: Flow, head: Fraction, duties: List<Duty> }

// Flows are found to the nearest liter per hour below the true crossing.
const resolution: Flow = 0.001

// Pumps in series pass the same flow, and their heads add up.
spec fn series_head(pumps: [Pump], flow: Int) -> Ratio {
  total(pumps.map(pump => pump_head(pump.curve, flow)))
}

// Pumps in parallel work against the same head, and their flows add up.
spec fn parallel_flow(pumps: [Pump], head: Ratio) -> Ratio {
  total(pumps.map(pump => pump_flow(pump.curve, head)))
}

// The flow in series, and the head in parallel, at which the first of the datasheets ends.
spec fn series_end(pumps: [Pump]) -> Int {
  (pumps.map(pump => last_point(pump.curve).flow).min() else 0).units
}

spec fn parallel_end(pumps: [Pump]) -> Int {
  (pumps.map(pump => last_point(pump.curve).head).max() else 0).units
}

spec fn delivers_in_series(pumps: [Pump], pipes: Pipes, flow: Int) -> Bool {
  flow <= series_end(pumps) and at_most(pipes_head(pipes, ratio(flow)), series_head(pumps, flow))
}

spec fn delivers_in_parallel(pumps: [Pump], pipes: Pipes, flow: Int) -> Bool {
  at_most(ratio(flow), parallel_flow(pumps, pipes_head(pipes, ratio(flow))))
}

// Says whether the pumps' curve is on or above the pipes' curve at this flow.
spec fn delivers(job: Job, flow: Int) -> Bool {
  if job.arrangement is :parallel {
    delivers_in_parallel(job.pumps, job.pipes, flow)
  } else {
    delivers_in_series(job.pumps, job.pipes, flow)
  }
}

// Says whether the pumps still have head to spare where the first of their datasheets ends.
spec fn runs_past_end(job: Job) -> Bool {
  if job.arrangement is :parallel {
    head = ratio(parallel_end(job.pumps))
    not at_most(head, pipes_head(job.pipes, parallel_flow(job.pumps, head)))
  } else {
    flow = series_end(job.pumps)
    not at_most(series_head(job.pumps, flow), pipes_head(job.pipes, ratio(flow)))
  }
}

// The one right answer for a job. It's the flow at which the pumps' curve goes below the pipes',
// rounded down to the liter, or zero if it starts there. It's none if that's past a datasheet's
// end.
pub spec fn is_crossing(job: Job, answer: Flow?) -> Bool {
  flow = answer else return runs_past_end(job)
  not runs_past_end(job) and every tried: Int {
    if tried > 0 { delivers(job, tried) == (tried <= flow.units) }
  }
}

// Says whether parallel pumps face at least this head at the exact crossing. They do if the pipes
// need that much to carry what the pumps would give against it.
spec fn faces(pumps: [Pump], pipes: Pipes, head: Ratio) -> Bool {
  at_most(head, pipes_head(pipes, parallel_flow(pumps, head)))
}

spec fn none_is_overpowered(pumps: [Pump], pipes: Pipes, shares: [Flow]) -> Bool {
  shares.size == pumps.size and every head: Ratio {
    every i, share in shares {
      if share > 0 and faces(pumps, pipes, head) {
        at_most(head, ratio(pumps[i].curve[0].head.units))
      }
    }
  }
}

// Each share is between its pump's flows at the whole micrometers on either side of the exact
// crossing, or less than a liter outside them.
spec fn are_true_shares(pumps: [Pump], pipes: Pipes, shares: [Flow]) -> Bool {
  shares.size == pumps.size and every head: Int {
    every i, share in shares {
      if faces(pumps, pipes, ratio(head)) {
        not at_most(pump_flow(pumps[i].curve, ratio(head)), ratio(share.units - 1))
      } else {
        not at_most(ratio(share.units + 1), pump_flow(pumps[i].curve, ratio(head)))
      }
    }
  }
}

pub spec fn is_within_curves(pumps: [Pump], duties: [Duty]) -> Bool {
  duties.size == pumps.size and every i, duty in duties {
    duty.flow == 0 or can_produce(pumps[i].curve, duty.flow.units, duty.head.value())
  }
}

// Each pump's flow is rounded, so they can fall short of the total, by less than a liter for each
// pump. They only do so if every pump either has its whole flow, or couldn't give a liter more.
spec fn flows_add_up(pumps: [Pump], pipes: Pipes, crossing: Crossing) -> Bool {
  missing = crossing.flow.units - crossing.duties.sum(duty => duty.flow.units)
  crossing.duties.size == pumps.size
    and 0 <= missing < pumps.size
    and every i, duty in crossing.duties {
      duty.head == crossing.head
        and (missing == 0
          or is_whole_share(pumps, pipes, pumps[i], duty.flow.units)
          or not can_produce(pumps[i].curve, duty.flow.units + 1, duty.head.value()))
    }
}

// The pump would give no more than this against any head above the exact crossing's.
spec fn is_whole_share(pumps: [Pump], pipes: Pipes, pump: Pump, share: Int) -> Bool {
  every head: Ratio {
    faces(pumps, pipes, head) or at_most(pump_flow(pump.curve, head), ratio(share))
  }
}

// No parallel pump is left doing less than it would at a liter more than the total.
spec fn none_is_idle(pumps: [Pump], pipes: Pipes, crossing: Crossing) -> Bool {
  next_head = pipes_head(pipes, ratio(crossing.flow.units + 1))
  crossing.duties.size == pumps.size and every i, duty in crossing.duties {
    not can_produce(pumps[i].curve, duty.flow.units + 1, next_head)
  }
}

// Each pump in series makes the head that its curve gives.
spec fn heads_add_up(pumps: [Pump], crossing: Crossing) -> Bool {
  (crossing.flow == 0 or at_most(crossing.head.value(), series_head(pumps, crossing.flow.units)))
    and crossing.duties.size == pumps.size
    and every i, duty in crossing.duties {
      duty.flow == crossing.flow and duty.head.value() == pump_head(pumps[i].curve, duty.flow.units)
    }
}

// Returns none if the curves don't cross before a pump's datasheet ends.
pub fn solve(job: Job) -> Crossing? {
  claim never panics except ["deep recursion"]
  claim terminates

  // **The answer is where the curves cross, and there's none only if that's past a curve's end.**
  claim is_crossing(job, result?.flow)

  // **No pump contributes flow against more head than it can produce at that flow.**
  claim if result is some(crossing) { is_within_curves(job.pumps, crossing.duties) }

  // Nor does one move anything against more than the top of its datasheet.
  claim if result is some(crossing) {
    every i, duty in crossing.duties {
      duty.flow == 0 or at_most(duty.head.value(), ratio(job.pumps[i].curve[0].head.units))
    }
  }

  // The pipes need less head once the flow is rounded down, but that opens no check valve, and
  // moves no flow from one parallel pump to another.
  claim if result is some(crossing) and job.arrangement is :parallel {
    shares = crossing.duties.map(duty => duty.flow)
    none_is_overpowered(job.pumps, job.pipes, shares)
      and are_true_shares(job.pumps, job.pipes, shares)
  }

  // Those duties are the real ones: together, they push the whole flow through the pipes.
  claim if result is some(crossing) {
    crossing.head.value() == pipes_head(job.pipes, ratio(crossing.flow.units))
      and if job.arrangement is :parallel {
        flows_add_up(job.pumps, job.pipes, crossing)
          and none_is_idle(job.pumps, job.pipes, crossing)
      } else {
        heads_add_up(job.pumps, crossing)
      }
  }

  proof never_above_shutoff(job.pumps)
  proof less_is_delivered(job)
  match job.arrangement {
    :single | :series => in_series(job)
    :parallel => in_parallel(job)
  }
}

fn is_deliverable(job: Job, flow: Flow) -> Bool {
  proved require job.arrangement is :parallel or flow.units <= series_end(job.pumps)
  claim never panics except ["deep recursion"]
  claim result == delivers(job, flow.units)

  needed = needed_head(job.pipes, flow)
  if job.arrangement is :parallel {
    reaches(flows_against(job.pumps, needed), Fraction(flow.units))
  } else {
    reaches(heads_at(job.pumps, flow), needed)
  }
}

// Returns the greatest flow up to `limit` that's deliverable, or zero if none is. The pumps' curves
// never rise and the pipes' never falls, so every flow below a deliverable one is deliverable too.
fn bisect(job: Job, limit: Flow) -> Flow {
  proved require job.arrangement is :parallel or limit.units <= series_end(job.pumps)
  claim never panics except ["deep recursion"]
  claim result <= limit
  claim result == 0 or delivers(job, result.units)
  claim result == limit or not delivers(job, result.units + 1)

  var low: Flow = 0, high = limit
  while low < high {
    // The crossing stays between the two ends.
    invariant low == 0 or delivers(job, low.units)

    // The prover finds this half by itself, but the reader needs both.
    invariant high == limit or not delivers(job, high.units + 1)

    middle = Flow.units((low.units + high.units + 1) / 2)
    if is_deliverable(job, middle) { low = middle } else { high = middle - resolution }
  }

  low
}

fn heads_at(pumps: [Pump], flow: Flow) -> List<Fraction> {
  proved require every pump in pumps { flow <= last_point(pump.curve).flow }
  claim never panics
  claim every head in result { is_reading(head) }
  claim values(result) == pumps.map(pump => pump_head(pump.curve, flow.units))

  pumps.map(pump => head_at(pump.curve, flow))
}

// Returns none if the pumps still have head to spare where one of their curves ends.
fn in_series(job: Job) -> Crossing? {
  proved require job.arrangement is not :parallel
  claim never panics except ["deep recursion"]
  claim (result is none) == runs_past_end(job)
  claim if result is some(crossing) {
    (crossing.flow == 0 or delivers(job, crossing.flow.units))
      and not delivers(job, crossing.flow.units + 1)
  }

  claim if result is some(crossing) {
    is_within_curves(job.pumps, crossing.duties)
      and crossing.head.value() == pipes_head(job.pipes, ratio(crossing.flow.units))
      and heads_add_up(job.pumps, crossing)
  }

  limit = job.pumps.map(pump => last_point(pump.curve).flow).min() else panic("a job has a pump")
  prove limit.units == series_end(job.pumps)
  flow = bisect(job, limit)
  head = needed_head(job.pipes, flow)
  heads = heads_at(job.pumps, flow)
  prove values(heads) == job.pumps.map(pump => pump_head(pump.curve, flow.units))
  if flow == limit and not exact_sum(heads).is_at_most(BigFraction.of(head)) { return none }

  prove if flow < limit { not delivers(job, limit.units) } by {
    less_in_series(job.pumps, job.pipes, flow.units + 1, limit.units)
  }

  prove every i in 0..job.pumps.size {
    can_produce(job.pumps[i].curve, flow.units, heads[i].value())
  } by {
    curves.pump_head_is_most(job.pumps[i].curve, flow.units, heads[i].value())
  }

  Crossing { flow, head, duties: heads.map(own => Duty { flow, head: own }) }
}

spec fn capacity(pumps: [Pump]) -> Int { pumps.sum(pump => last_point(pump.curve).flow).units }

// What a Job says of parallel pumps.
spec fn is_station(pumps: [Pump]) -> Bool { pumps.size > 0 and capacity(pumps) <= 10_000_000_000 }

fn flows_against(pumps: [Pump], head: Fraction) -> List<Fraction> {
  require head.bottom <= curves.max_head_bottom
  claim never panics
  claim every flow in result { is_reading(flow) }
  claim values(result) == pumps.map(pump => pump_flow(pump.curve, head.value()))

  pumps.map(pump => flow_against(pump.curve, head))
}

fn rounded_flows(pumps: [Pump], head: Fraction) -> List<Flow> {
  require head.bottom <= curves.max_head_bottom
  claim never panics
  claim are_floors(pump_flows(pumps, head.value()), result)
  claim result.sum().units <= capacity(pumps)

  pumps.map(pump => Flow.units(Int(flow_against(pump.curve, head).whole)))
}

fn is_faced(pumps: [Pump], pipes: Pipes, tried: Head) -> Bool {
  proved require is_station(pumps)
  claim never panics except ["deep recursion"]
  spec exact = ratio(tried.units)
  claim result == faces(pumps, pipes, exact)

  head = Fraction(tried.units)
  prove head.value() == exact

  // The pipes often need that much even for the rounded flows, which are far quicker to add up.
  rounded = rounded_flows(pumps, head)
  proof floors_are_close(pump_flows(pumps, exact), rounded)
  needed = needed_head(pipes, rounded.sum())
  proof curves.pipes_head_rises(pipes, ratio(rounded.sum().units), parallel_flow(pumps, exact))
  proof in_order(exact, needed.value(), pipes_head(pipes, parallel_flow(pumps, exact)))
  needed.whole >= head.whole
    or compare_need(pipes, exact_sum(flows_against(pumps, head)), tried) >= 0
}

// Says whether the pipes hold the head up to where the first of the pumps' curves ends.
fn stays_on_curves(pumps: [Pump], pipes: Pipes) -> Bool {
  proved require is_station(pumps)
  claim never panics except ["deep recursion"]
  claim result == faces(pumps, pipes, ratio(parallel_end(pumps)))

  lowest = pumps.map(pump => last_point(pump.curve).head).max() else panic("a job has a pump")
  is_faced(pumps, pipes, lowest)
}

// Returns none if the pumps' shared head would be below the end of any of their curves.
fn in_parallel(job: Job) -> Crossing? {
  proved require job.arrangement is :parallel
  claim never panics except ["deep recursion"]
  claim (result is none) == runs_past_end(job)
  claim if result is some(crossing) {
    (crossing.flow == 0 or delivers(job, crossing.flow.units))
      and not delivers(job, crossing.flow.units + 1)
  }

  claim if result is some(crossing) {
    is_within_curves(job.pumps, crossing.duties)
      and crossing.head.value() == pipes_head(job.pipes, ratio(crossing.flow.units))
      and flows_add_up(job.pumps, job.pipes, crossing)
      and none_is_idle(job.pumps, job.pipes, crossing)
  }

  claim if result is some(crossing) {
    flows = crossing.duties.map(duty => duty.flow)
    none_is_overpowered(job.pumps, job.pipes, flows)
      and are_true_shares(job.pumps, job.pipes, flows)
  }

  if not stays_on_curves(job.pumps, job.pipes) { return none }

  limit = Flow(job.pumps.sum(pump => last_point(pump.curve).flow))
  flow = bisect(job, limit)
  proof parallel_is_limited(job.pumps, job.pipes, flow.units + 1)

  head = needed_head(job.pipes, flow)
  shares = shares_of(job.pumps, job.pipes, flow)
  duties = shares.map(share => Duty { flow: share, head })
  prove duties.map(duty => duty.flow) == shares
  Crossing { flow, head, duties }
}
