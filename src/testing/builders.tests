// Short ways to write jobs and explanations in tests.
import ../exceptions { Exception }
import ../explanations { Explanation }
import ../fractions { Fraction }
import ../jobs { Arrangement, Flow, Head, Job, Lift, Pipes, Point, Pump, Years }

pub fn pump(points: List<(Flow, Head)>) -> Pump {
  Pump { curve: points.map(((flow, head)) => Point { flow, head }) }
}

pub fn named_pump(model: Str, points: List<(Flow, Head)>) -> Pump { Pump { ..pump(points), model } }

pub fn pipes(lift: Lift, loss: Head, at_flow: Flow) -> Pipes { Pipes { lift, loss, at_flow } }

pub fn job(arrangement: Arrangement, pumps: List<Pump>, pipes: Pipes) -> Job {
  Job { name: "test", arrangement, pumps, pipes }
}

pub fn single(
  name: Str,
  only: Pump,
  lift: Lift,
  loss: Head,
  at_flow: Flow,
  age_years: Years = 0,
) -> Job {
  Job { name, pumps: [only], pipes: Pipes { ..pipes(lift, loss, at_flow), age_years } }
}

pub fn station(name: Str, arrangement: Arrangement, pumps: List<Pump>, pipes: Pipes) -> Job {
  Job { name, arrangement, pumps, pipes }
}

// An entry that only records a reason, and holds for every job.
pub fn reason(exception: Exception) -> Explanation { Explanation { exception, why: "He said so." } }

// The number of units in a fraction that's whole, or none if it isn't.
pub fn whole_units(exact: Fraction) -> Int? {
  if exact.rest == 0 { Int(exact.whole) } else { none }
}
