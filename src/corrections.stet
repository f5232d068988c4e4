// Applies the corrections in the engineer's explanations to the new solver's work.
import ./curves
import ./exceptions { Exception }
import ./explanations { Explanation, holds }
import ./fractions {
  Fraction, Ratio, at_most, product, ratio, rounds_down_to, rounds_up_to, scaled, times, values,
}
import ./jobs { Flow, Head, Job, Lift, Meters, Pipes, Pump }
import ./solver { Crossing, Duty, is_crossing, is_within_curves }

part proofs/corrections

// `crossing` is none if the curves don't cross. Behind a cut or a cap, it has less flow than they
// cross at, and the same heads.
pub data Answer { crossing: Crossing?, corrected_for: List<Exception> }

// A job's corrected lift or loss is beyond what a job may have.
pub data BeyondLimits { job_name: Text, quantity: Quantity }
pub type Quantity = lift | loss

pub fn BeyondLimits.message(self) -> Text {
  "{@job_name}: the corrected {@quantity} is beyond a job's limits"
}

// 100%, in a Percent's units.
const whole = 10_000

spec fn exact_lift(job: Job, entries: [Explanation]) -> Int {
  job.pipes.lift.units + entries.sum(entry => {
    if holds(entry.when, job) and entry.add_lift is some(added) { added.units } else { 0 }
  })
}

// The factor for a change of this many hundredths of a percent.
spec fn changed_by(hundredths: Int) -> Ratio { Ratio { top: 10_000 + hundredths, bottom: 10_000 } }

spec fn loss_change(entry: Explanation, job: Job) -> Ratio? {
  if not holds(entry.when, job) { return none }
  if entry.add_loss is some(percent) { return changed_by(percent.units) }

  changed_by(
    (try entry.add_loss_per_year).units * (job.pipes.age_years - try entry.when.older_than)
  )
}

spec fn flow_change(entry: Explanation, job: Job) -> Ratio? {
  if holds(entry.when, job) { changed_by(-(try entry.cut_flow).units) } else { none }
}

spec fn exact_loss(job: Job, entries: [Explanation]) -> Ratio {
  times(ratio(job.pipes.loss.units), product(entries.filter_map(entry => loss_change(entry, job))))
}

spec fn exact_flow(uncut: Flow, job: Job, entries: [Explanation]) -> Ratio {
  times(ratio(uncut.units), product(entries.filter_map(entry => flow_change(entry, job))))
}

pub spec fn is_within_limits(job: Job, entries: [Explanation]) -> Bool {
  -10_000_000_000 <= exact_lift(job, entries) <= 10_000_000_000
    and at_most(exact_loss(job, entries), ratio(10_000_000_000))
}

spec fn are_corrected(pipes: Pipes, job: Job, entries: [Explanation]) -> Bool {
  pipes.lift.units == exact_lift(job, entries)
    and rounds_up_to(exact_loss(job, entries), pipes.loss.units)
    and pipes.at_flow == job.pipes.at_flow
    and pipes.age_years == job.pipes.age_years
}

// `flow` is the least of `uncapped` and the caps whose conditions hold.
spec fn is_capped(flow: Flow, uncapped: Flow, job: Job, entries: [Explanation]) -> Bool {
  flow <= uncapped
    and (flow == uncapped
      or any entry in entries { entry.max_flow == flow and holds(entry.when, job) })
    and every entry in entries {
      if entry.max_flow is some(cap) and holds(entry.when, job) { flow <= cap }
    }
}

// Just the exceptions that have a correction that applies are named.
spec fn are_named(named: [Exception], job: Job, entries: [Explanation], uncapped: Flow?) -> Bool {
  every exception: Exception {
    named.has(exception) == any entry in entries {
      entry.exception == exception
        and entry.has_correction()
        and holds(entry.when, job)
        and if entry.max_flow is some(cap) { uncapped is some(flow) and flow > cap }
    }
  }
}

// The one right answer for a job, and what it's corrected for. The pipes are corrected, their
// crossing is found, and that's cut and then capped.
pub spec fn is_answer(job: Job, entries: [Explanation], answer: Flow?, named: [Exception]) -> Bool {
  any pipes: Pipes {
    are_corrected(pipes, job, entries)
      and if answer is some(flow) {
        any uncut: Flow, uncapped: Flow {
          is_crossing(Job { ..job, pipes }, uncut)
            and rounds_down_to(exact_flow(uncut, job, entries), uncapped.units)
            and is_capped(flow, uncapped, job, entries)
            and are_named(named, job, entries, uncapped)
        }
      } else {
        is_crossing(Job { ..job, pipes }, none) and are_named(named, job, entries, none)
      }
  }
}

// The heads are the same, and each pump's flow has shrunk as the job's has, rounded down.
spec fn is_throttled(held: Crossing, open: Crossing) -> Bool {
  held.flow <= open.flow
    and held.head == open.head
    and held.duties.size == open.duties.size
    and every i, duty in held.duties {
      share = open.duties[i].flow
      duty.head == open.duties[i].head
        and duty.flow <= share
        and if held.flow == open.flow {
          duty.flow == share
        } else {
          duty.flow.units == share.units * held.flow.units / open.flow.units
        }
    }
}

pub fn solve(job: Job, entries: [Explanation]) -> Answer {
  claim succeeds == is_within_limits(job, entries)
  claim if succeeds {
    is_answer(job, entries, result.crossing?.flow, result.corrected_for)
  }

  // **However it's corrected, no pump contributes flow against more head than it can produce.**
  claim if succeeds and result.crossing is some(held) { is_within_curves(job.pumps, held.duties) }

  // Those heads are the ones at the crossing, and a pump that was shut there stays shut.
  claim if succeeds and result.crossing is some(held) {
    any pipes: Pipes {
      are_corrected(pipes, job, entries)
        and solver.solve(Job { ..job, pipes }) is some(open)
        and is_throttled(held, open)
    }
  }

  // With no explanations, nothing changes.
  claim if entries.is_empty() {
    succeeds and result.crossing == solver.solve(job) and result.corrected_for.is_empty()
  }

  pipes = corrected_pipes(job, entries)
  crossing = solver.solve(Job { ..job, pipes })
    else return Answer { crossing: none, corrected_for: corrected_for(job, entries, none) }

  uncapped = after_cuts(crossing.flow, job, entries)
  spec unthrottled = crossing
  held = throttled(crossing, after_caps(uncapped, job, entries))
  proof less_is_within_curves(job.pumps, held, unthrottled)
  Answer { crossing: held, corrected_for: corrected_for(job, entries, uncapped) }
}

pub fn solve_all(saved: [Job], entries: [Explanation]) -> List<Answer> {
  claim succeeds == every job in saved { is_within_limits(job, entries) }
  claim if succeeds {
    result.size == saved.size and every i, job in saved { result[i] == solve(job, entries) }
  }

  saved.map(job => solve(job, entries))
}

// `flow` is what's left after the cuts, or none if the job has no answer.
fn applies(entry: Explanation, job: Job, flow: Flow?) -> Bool {
  if entry.max_flow is some(cap) and not (flow is some(left) and left > cap) { return false }

  entry.has_correction() and entry.when.hold_for(job)
}

fn corrected_for(job: Job, entries: [Explanation], flow: Flow?) -> List<Exception> {
  claim are_named(result, job, entries, flow)
  claim if entries.is_empty() { result.is_empty() }

  Exception.all.filter(exception => {
    entries.any(entry => entry.exception == exception and applies(entry, job, flow))
  })
}

fn added_lift(entry: Explanation, job: Job) -> Meters {
  if entry.add_lift is some(added) and entry.when.hold_for(job) { added } else { 0 }
}

// What the entry multiplies this job's loss by, if anything.
fn loss_factor(entry: Explanation, job: Job) -> Fraction? {
  claim result?.value() == loss_change(entry, job)

  percent = try (entry.add_loss else entry.add_loss_per_year)
  if not entry.when.hold_for(job) { return none }
  if entry.add_loss is not none { return Fraction(1, percent.units, whole) }

  from_age = entry.when.older_than else panic("a loss for each year has an age")
  Fraction(1, percent.units * (job.pipes.age_years - from_age), whole)
}

fn corrected_pipes(job: Job, entries: [Explanation]) -> Pipes {
  claim succeeds == is_within_limits(job, entries)
  claim if succeeds { are_corrected(result, job, entries) }
  claim if entries.is_empty() { succeeds and result == job.pipes }

  lift = Lift.of(entries.sum(entry => added_lift(entry, job)) + job.pipes.lift)
    else fail BeyondLimits { job_name: job.name, quantity: :lift }

  factors = entries.filter_map(entry => loss_factor(entry, job))
  prove values(factors) == entries.filter_map(entry => loss_change(entry, job))
  loss = corrected_loss(job.pipes.loss, factors)
    else fail BeyondLimits { job_name: job.name, quantity: :loss }

  Pipes { ..job.pipes, lift, loss }
}

fn corrected_loss(loss: Head, factors: [Fraction]) -> Head? {
  proved require every factor in values(factors) { factor.top >= 0 }

  Head.of(Meters.units(try scaled(loss.units, factors, :up)))
}

// What the entry multiplies this job's flow by, if anything.
fn flow_factor(entry: Explanation, job: Job) -> Fraction? {
  claim result?.value() == flow_change(entry, job)

  percent = try entry.cut_flow
  if entry.when.hold_for(job) { Fraction(0, whole - percent.units, whole) } else { none }
}

fn after_cuts(flow: Flow, job: Job, entries: [Explanation]) -> Flow {
  claim rounds_down_to(exact_flow(flow, job, entries), result.units) and result <= flow
  claim if entries.is_empty() { result == flow }

  factors = entries.filter_map(entry => flow_factor(entry, job))
  prove values(factors) == entries.filter_map(entry => flow_change(entry, job))
  proof fractions.product_is_bounded(values(factors))
  Flow.units(scaled(flow.units, factors, :down) else panic("a cut never adds to a flow"))
}

fn after_caps(flow: Flow, job: Job, entries: [Explanation]) -> Flow {
  claim is_capped(result, flow, job, entries)

  var least = flow
  for entry in entries {
    if entry.max_flow is some(cap) and cap < least and entry.when.hold_for(job) { least = cap }
  }

  least
}

// Holds the job to a lower flow, as a valve would. The heads stay as they were.
fn throttled(take crossing: Crossing, flow: Flow) -> Crossing {
  proved require flow <= crossing.flow
  claim result.flow == flow and is_throttled(result, old crossing)
  claim if flow == (old crossing).flow { result == old crossing }

  if flow == crossing.flow { return crossing }

  duties = crossing.duties.map(duty => {
    share = Flow.units(Int(i128(duty.flow.units) * flow.units / crossing.flow.units))
    Duty { flow: share, head: duty.head }
  })

  Crossing { flow, head: crossing.head, duties }
}
