// Applies the corrections in the engineer's explanations to the new solver's work.
import ./explanations { Explanation }
import ./fractions { Fraction, scaled }
import ./jobs { Head, Job, Lift, Meters, Pipes }

// A job's corrected lift or loss is beyond what a job may have.
pub data BeyondLimits { job_name: Text, quantity: Quantity }
pub type Quantity = lift | loss

// 100%, in a Percent's units.
const whole = 10_000

fn added_lift(entry: Explanation, job: Job) -> Meters {
  if entry.add_lift is some(added) and entry.when.hold_for(job) { added } else { 0 }
}

// What the entry multiplies this job's loss by, if anything.
fn loss_factor(entry: Explanation, job: Job) -> Fraction? {
  percent = try (entry.add_loss else entry.add_loss_per_year)
  if not entry.when.hold_for(job) { return none }
  if entry.add_loss is not none { return Fraction(1, percent.units, whole) }

  from_age = entry.when.older_than else panic("a loss for each year has an age")
  Fraction(1, percent.units * (job.pipes.age_years - from_age), whole)
}

fn corrected_pipes(job: Job, entries: [Explanation]) -> Pipes {
  lift = Lift.of(entries.sum(entry => added_lift(entry, job)) + job.pipes.lift)
    else fail BeyondLimits { job_name: job.name, quantity: :lift }

  factors = entries.filter_map(entry => loss_factor(entry, job))
  loss = corrected_loss(job.pipes.loss, factors)
    else fail BeyondLimits { job_name: job.name, quantity: :loss }

  Pipes { ..job.pipes, lift, loss }
}

fn corrected_loss(loss: Head, factors: [Fraction]) -> Head? {
  Head.of(Meters.units(try scaled(loss.units, factors, :up)))
}
