// Short ways to write jobs in tests, and to generate them.
import ../exceptions { Exception }
import ../explanations { Conditions, Cut, Explanation, Increase }
import ../fractions { Fraction }
import ../jobs { Arrangement, Celsius, Flow, Fluid, Head, Job, Lift, Pipes, Point, Pump, Years }

pub fn pump(points: List<(Flow, Head)>) -> Pump {
  Pump { curve: points.map(((flow, head)) => Point { flow, head }) }
}

pub fn pipes(lift: Lift, loss: Head, at_flow: Flow) -> Pipes { Pipes { lift, loss, at_flow } }

pub fn job(arrangement: Arrangement, pumps: List<Pump>, pipes: Pipes) -> Job {
  Job { name: "test", arrangement, pumps, pipes }
}

pub fn single(
  name: Str,
  only: Pump,
  lift: Lift,
  loss: Head,
  at_flow: Flow,
  age_years: Years = 0,
) -> Job {
  Job { name, pumps: [only], pipes: Pipes { ..pipes(lift, loss, at_flow), age_years } }
}

// An entry that only records a reason, and holds for every job.
pub fn reason(exception: Exception) -> Explanation { Explanation { exception, why: "He said so." } }

// The number of units in a fraction that's whole, or none if it isn't.
pub fn whole_units(exact: Fraction) -> Int? {
  if exact.rest == 0 { Int(exact.whole) } else { none }
}

// A generated Job seldom has curves that cross, so tests generate a Sketch and make a job from it.
// Its numbers are small, so that level stretches, ties and crossings at a point are all common.
pub data Sketch {
  arrangement: Arrangement,
  first: PumpSketch,
  others: List<PumpSketch>,
  copies: Step,  // Of the first pump.
  lift: Step,
  loss: Step,
  at_flow: Step,
}

pub data PumpSketch { end_head: Step, first: Stretch, others: List<Stretch> }
pub data Stretch { width: Step, drop: Step }
pub type Step = Int where 0 <= it <= 20

// The size of a sketch's steps, in liters per hour and micrometers.
pub table Grain | flow: Int | head: Int {
  round         | 20_000    | 1_000_000
  uneven        | 7_919     | 333_331
  tiny          | 1         | 1
  nearly_level  | 1_000_003 | 1
  steep         | 1         | 80_000_000
  huge          | 3_000_017 | 79_999_999
}

fn PumpSketch.pump(self, grain: Grain) -> Pump {
  stretches = [@first] + @others.first_items(4)
  var flow = 0, head = @end_head + stretches.sum(stretch => stretch.drop)
  var curve: List<Point> = [Point { flow: 0, head: Head.units(head * grain.head) }]
  for stretch in stretches {
    flow += stretch.width + 1
    head -= stretch.drop
    curve.push(Point { flow: Flow.units(flow * grain.flow), head: Head.units(head * grain.head) })
  }

  Pump { curve }
}

// It has up to 31 pumps.
pub fn Sketch.job(self, grain: Grain = :round) -> Job {
  others = @others.first_items(10) + List.filled(@copies, @first)
  sketches = [@first] + if @arrangement is :single { [] } else { others }
  Job {
    name: "test",
    arrangement: @arrangement,
    pumps: sketches.map(each_pump => each_pump.pump(grain)),
    pipes: pipes(
      Lift.units((2 * @lift - 4) * grain.head),
      Head.units(@loss * grain.head),
      Flow.units((@at_flow + 1) * grain.flow),
    ),
  }
}

// A job with all that the exceptions look at.
pub data Situation {
  sketch: Sketch,
  grain: Grain,
  fluid: Fluid,
  celsius: Celsius,
  age_years: Years,
  is_at_mill_lane: Bool,
  kx200_at: Step?,
}

pub fn Situation.job(self) -> Job {
  var tried = Job { ..@sketch.job(@grain), fluid: @fluid, celsius: @celsius }
  tried.pipes.age_years = @age_years
  if @is_at_mill_lane { tried.site = "Mill Lane" }
  if @kx200_at is some(at) { tried.pumps[at % tried.pumps.size].model = "KX-200" }
  tried
}

// An explanation that often fits a Situation. Most of its conditions are usually left out.
pub data Remark { exception: Exception, kind: Kind, amount: Step, conditions: List<Condition> }
pub type Kind = reason | add_lift | add_loss | add_loss_per_year | cut_flow | max_flow
pub type Remarks = List<Remark> where it.size <= 6

pub type Condition =
  | at_mill_lane
  | fluid(Fluid)
  | has_kx200
  | older_than(Years)
  | celsius_below(Celsius)
  | celsius_from(Celsius)

// Its lift or cap is on the scale of a job with this grain.
pub fn Remark.explanation(self, grain: Grain) -> Explanation {
  var entry = Explanation { exception: @exception, why: "Reason {@amount}." }
  for condition in @conditions.first_items(@conditions.size % 3) {
    match condition {
      :at_mill_lane => entry.when.site = "Mill Lane"
      :fluid(fluid) => entry.when.fluid = fluid
      :has_kx200 => entry.when.model = "KX-200"
      :older_than(years) => entry.when.older_than = years
      :celsius_below(limit) => entry.when.celsius_below = limit
      :celsius_from(limit) => entry.when.celsius_from = limit
    }
  }

  match @kind {
    :reason => {}
    :add_lift => entry.add_lift = Lift.units((@amount - 5) * grain.head)
    :add_loss => entry.add_loss = Increase.units(@amount * @amount * 247)
    :add_loss_per_year => {
      entry.when = Conditions { ..entry.when, older_than: entry.when.older_than else 25 }
      entry.add_loss_per_year = Increase.units(@amount * 7)
    }
    :cut_flow => entry.cut_flow = Cut.units(@amount * @amount * 25)
    :max_flow => entry.max_flow = Flow.units(@amount * grain.flow)
  }

  entry
}
