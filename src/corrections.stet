// Applies the corrections in the engineer's explanations to the new solver's work.
import ./exceptions { Exception }
import ./explanations { Explanation }
import ./fractions { Fraction, scaled }
import ./jobs { Flow, Head, Job, Lift, Meters, Pipes }
import ./solver { Crossing, Duty }

// `crossing` is none if the curves don't cross. Behind a cut or a cap, it has less flow than they
// cross at, and the same heads.
pub data Answer { crossing: Crossing?, corrected_for: List<Exception> }

// A job's corrected lift or loss is beyond what a job may have.
pub data BeyondLimits { job_name: Text, quantity: Quantity }
pub type Quantity = lift | loss

pub fn BeyondLimits.message(self) -> Text {
  "{@job_name}: the corrected {@quantity} is beyond a job's limits"
}

// 100%, in a Percent's units.
const whole = 10_000

pub fn solve(job: Job, entries: [Explanation]) -> Answer {
  crossing = solver.solve(Job { ..job, pipes: corrected_pipes(job, entries) })
    else return Answer { crossing: none, corrected_for: corrected_for(job, entries, none) }

  flow = after_cuts(crossing.flow, job, entries)
  Answer {
    crossing: throttled(crossing, after_caps(flow, job, entries)),
    corrected_for: corrected_for(job, entries, flow),
  }
}

// `flow` is what's left after the cuts, or none if the job has no answer.
fn applies(entry: Explanation, job: Job, flow: Flow?) -> Bool {
  if entry.max_flow is some(cap) and not (flow is some(left) and left > cap) { return false }

  entry.has_correction() and entry.when.hold_for(job)
}

fn corrected_for(job: Job, entries: [Explanation], flow: Flow?) -> List<Exception> {
  Exception.all.filter(exception => {
    entries.any(entry => entry.exception == exception and applies(entry, job, flow))
  })
}

fn added_lift(entry: Explanation, job: Job) -> Meters {
  if entry.add_lift is some(added) and entry.when.hold_for(job) { added } else { 0 }
}

// What the entry multiplies this job's loss by, if anything.
fn loss_factor(entry: Explanation, job: Job) -> Fraction? {
  percent = try (entry.add_loss else entry.add_loss_per_year)
  if not entry.when.hold_for(job) { return none }
  if entry.add_loss is not none { return Fraction(1, percent.units, whole) }

  from_age = entry.when.older_than else panic("a loss for each year has an age")
  Fraction(1, percent.units * (job.pipes.age_years - from_age), whole)
}

fn corrected_pipes(job: Job, entries: [Explanation]) -> Pipes {
  lift = Lift.of(entries.sum(entry => added_lift(entry, job)) + job.pipes.lift)
    else fail BeyondLimits { job_name: job.name, quantity: :lift }

  factors = entries.filter_map(entry => loss_factor(entry, job))
  loss = corrected_loss(job.pipes.loss, factors)
    else fail BeyondLimits { job_name: job.name, quantity: :loss }

  Pipes { ..job.pipes, lift, loss }
}

fn corrected_loss(loss: Head, factors: [Fraction]) -> Head? {
  Head.of(Meters.units(try scaled(loss.units, factors, :up)))
}

// What the entry multiplies this job's flow by, if anything.
fn flow_factor(entry: Explanation, job: Job) -> Fraction? {
  percent = try entry.cut_flow
  if entry.when.hold_for(job) { Fraction(0, whole - percent.units, whole) } else { none }
}

fn after_cuts(flow: Flow, job: Job, entries: [Explanation]) -> Flow {
  factors = entries.filter_map(entry => flow_factor(entry, job))
  Flow.units(scaled(flow.units, factors, :down) else panic("a cut never adds to a flow"))
}

fn after_caps(flow: Flow, job: Job, entries: [Explanation]) -> Flow {
  var least = flow
  for entry in entries {
    if entry.max_flow is some(cap) and cap < least and entry.when.hold_for(job) { least = cap }
  }

  least
}

// Holds the job to a lower flow, as a valve would. The heads stay as they were.
fn throttled(take crossing: Crossing, flow: Flow) -> Crossing {
  if flow == crossing.flow { return crossing }

  duties = crossing.duties.map(duty => {
    share = Flow.units(Int(i128(duty.flow.units) * flow.units / crossing.flow.units))
    Duty { flow: share, head: duty.head }
  })

  Crossing { flow, head: crossing.head, duties }
}
