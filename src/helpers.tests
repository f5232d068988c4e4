// Short ways to write jobs in tests, and to generate them.
import ./fractions { Fraction }
import ./jobs { Arrangement, Flow, Head, Job, Lift, Pipes, Point, Pump }

pub fn pump(points: List<(Flow, Head)>) -> Pump {
  Pump { curve: points.map(((flow, head)) => Point { flow, head }) }
}

pub fn pipes(lift: Lift, loss: Head, at_flow: Flow) -> Pipes { Pipes { lift, loss, at_flow } }

pub fn job(arrangement: Arrangement, pumps: List<Pump>, pipes: Pipes) -> Job {
  Job { name: "test", arrangement, pumps, pipes }
}

// The number of units in a fraction that's whole, or none if it isn't.
pub fn whole_units(exact: Fraction) -> Int? {
  if exact.rest == 0 { Int(exact.whole) } else { none }
}

// These two lose 1 m of head for each 25 m3/h.
pub fn strong_pump() -> Pump { pump([(0, 40), (1000, 0)]) }
pub fn weak_pump() -> Pump { pump([(0, 20), (500, 0)]) }

// A generated Job seldom has curves that cross, so tests generate a Sketch and make a job from it.
// Its numbers are small, so that level stretches, ties and crossings at a point are all common.
pub data Sketch {
  arrangement: Arrangement,
  first: PumpSketch,
  others: List<PumpSketch>,
  lift: Step,
  loss: Step,
  at_flow: Step,
}

pub data PumpSketch { end_head: Step, first: Stretch, others: List<Stretch> }
pub data Stretch { width: Step, drop: Step }
pub type Step = Int where 0 <= it <= 20

fn PumpSketch.pump(self) -> Pump {
  stretches = [@first] + @others.first_items(4)
  var flow = 0, head = @end_head + stretches.sum(stretch => stretch.drop)
  var curve: List<Point> = [Point { flow: 0, head: Head(head) }]
  for stretch in stretches {
    flow += 20 * (stretch.width + 1)
    head -= stretch.drop
    curve.push(Point { flow: Flow(flow), head: Head(head) })
  }

  Pump { curve }
}

pub fn Sketch.job(self) -> Job {
  others = @others.first_items(if @arrangement is :single { 0 } else { 3 })
  Job {
    name: "test",
    arrangement: @arrangement,
    pumps: ([@first] + others).map(each_pump => each_pump.pump()),
    pipes: pipes(Lift(2 * @lift - 4), Head(@loss), Flow(20 * (@at_flow + 1))),
  }
}
