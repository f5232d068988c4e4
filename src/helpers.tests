// Short ways to write jobs in tests.
import ./jobs { Arrangement, Flow, Head, Job, Lift, Pipes, Point, Pump }

pub fn pump(points: List<(Flow, Head)>) -> Pump {
  Pump { curve: points.map(((flow, head)) => Point { flow, head }) }
}

pub fn pipes(lift: Lift, loss: Head, at_flow: Flow) -> Pipes { Pipes { lift, loss, at_flow } }

pub fn job(arrangement: Arrangement, pumps: List<Pump>, pipes: Pipes) -> Job {
  Job { name: "test", arrangement, pumps, pipes }
}

// These two lose 1 m of head for each 25 m3/h.
pub fn strong_pump() -> Pump { pump([(0, 40), (1000, 0)]) }
pub fn weak_pump() -> Pump { pump([(0, 20), (500, 0)]) }
