// Generated jobs and explanations. A Job that's generated whole seldom has curves that cross, so
// tests generate a sketch and make a job from it.
import ../exceptions { Exception }
import ../explanations { Conditions, Cut, Explanation, Increase }
import ../jobs {
  Arrangement, Celsius, CubicMetersPerHour, Flow, Fluid, Head, Job, Lift, Point, Pump, Years,
}
import ./builders { pipes }
import ./samples { true_entries }
import ./solver_model { model_flow }

// The pumps and pipes of a job. Its numbers are small, so that level stretches, ties and crossings
// at a point are all common.
pub data Sketch {
  arrangement: Arrangement,
  first: PumpSketch,
  others: List<PumpSketch>,
  copies: Step,  // Of the first pump.
  lift: Step,
  loss: Step,
  at_flow: Step,
}

pub data PumpSketch { end_head: Step, first: Stretch, others: List<Stretch> }
pub data Stretch { width: Step, drop: Step }
pub type Step = Int where 0 <= it <= 20

// The size of a sketch's steps, in liters per hour and micrometers.
pub table Grain | flow: Int | head: Int {
  round         | 20_000    | 1_000_000
  uneven        | 7_919     | 333_331
  tiny          | 1         | 1
  nearly_level  | 1_000_003 | 1
  steep         | 1         | 80_000_000
  huge          | 3_000_017 | 79_999_999
}

fn PumpSketch.pump(self, grain: Grain) -> Pump {
  stretches = [@first] + @others.first_items(4)
  var flow = 0, head = @end_head + stretches.sum(stretch => stretch.drop)
  var curve: List<Point> = [Point { flow: 0, head: Head.units(head * grain.head) }]
  for stretch in stretches {
    flow += stretch.width + 1
    head -= stretch.drop
    curve.push(Point { flow: Flow.units(flow * grain.flow), head: Head.units(head * grain.head) })
  }

  Pump { curve }
}

// It has up to 31 pumps.
pub fn Sketch.job(self, grain: Grain = :round) -> Job {
  others = @others.first_items(10) + List.filled(@copies, @first)
  sketches = [@first] + if @arrangement is :single { [] } else { others }
  Job {
    name: "test",
    arrangement: @arrangement,
    pumps: sketches.map(each_pump => each_pump.pump(grain)),
    pipes: pipes(
      Lift.units((2 * @lift - 4) * grain.head),
      Head.units(@loss * grain.head),
      Flow.units((@at_flow + 1) * grain.flow),
    ),
  }
}

// A job with all that the exceptions look at.
pub data Situation {
  sketch: Sketch,
  grain: Grain,
  fluid: Fluid,
  celsius: Celsius,
  age_years: Years,
  is_at_mill_lane: Bool,
  kx200_at: Step?,
}

pub fn Situation.job(self) -> Job {
  var tried = Job { ..@sketch.job(@grain), fluid: @fluid, celsius: @celsius }
  tried.pipes.age_years = @age_years
  if @is_at_mill_lane { tried.site = "Mill Lane" }
  if @kx200_at is some(at) { tried.pumps[at % tried.pumps.size].model = "KX-200" }
  tried
}

// A Situation, and how many percent its saved flow is from the true one, if it has one.
pub data SavedJobSketch { situation: Situation, error: Percentage? }
pub type Percentage = Int where -4 <= it <= 4
pub type SavedJobSketches = List<SavedJobSketch> where it.size <= 5

fn SavedJobSketch.job(self, name: Str) -> Job {
  var saved = Job { ..@situation.job(), name }
  if @error is some(percent) and model_flow(saved) is some(flow) {
    saved.saved_flow = Flow.of(CubicMetersPerHour.units(flow.units * (100 + percent) / 100))
  }

  saved
}

pub fn sketched_jobs(sketches: [SavedJobSketch]) -> List<Job> {
  List.filled_by(sketches.size, i => sketches[i].job("job-{i}"))
}

// A job is at the dock if its bit in `at_dock` is set, and otherwise at Mill Lane or at no site.
// The first always has a site, so that there's one to ask for.
pub fn spread_over_sites(
  first: SavedJobSketch,
  others: SavedJobSketches,
  at_dock: u8,
) -> List<Job> {
  var saved = sketched_jobs([first] + others)
  for i, edit one in saved {
    if ((at_dock >> i) & 1) == 1 or (i == 0 and one.site == "") { one.site = "Dock" }
  }

  saved
}

// An explanation that often fits a Situation. Most of its conditions are usually left out.
pub data ExplanationSketch {
  exception: Exception,
  kind: Kind,
  amount: Step,
  conditions: List<Condition>,
}

pub type Kind = reason | add_lift | add_loss | add_loss_per_year | cut_flow | max_flow
pub type ExplanationSketches = List<ExplanationSketch> where it.size <= 6

pub type Condition =
  | at_mill_lane
  | fluid(Fluid)
  | has_kx200
  | older_than(Years)
  | celsius_below(Celsius)
  | celsius_from(Celsius)

// Its lift or cap is on the scale of a job with this grain.
pub fn ExplanationSketch.explanation(self, grain: Grain) -> Explanation {
  var entry = Explanation { exception: @exception, why: "Reason {@amount}." }
  for condition in @conditions.first_items(@conditions.size % 3) {
    match condition {
      :at_mill_lane => entry.when.site = "Mill Lane"
      :fluid(fluid) => entry.when.fluid = fluid
      :has_kx200 => entry.when.model = "KX-200"
      :older_than(years) => entry.when.older_than = years
      :celsius_below(limit) => entry.when.celsius_below = limit
      :celsius_from(limit) => entry.when.celsius_from = limit
    }
  }

  match @kind {
    :reason => {}
    :add_lift => entry.add_lift = Lift.units((@amount - 5) * grain.head)
    :add_loss => entry.add_loss = Increase.units(@amount * @amount * 247)
    :add_loss_per_year => {
      entry.when = Conditions { ..entry.when, older_than: entry.when.older_than else 25 }
      entry.add_loss_per_year = Increase.units(@amount * 7)
    }
    :cut_flow => entry.cut_flow = Cut.units(@amount * @amount * 25)
    :max_flow => entry.max_flow = Flow.units(@amount * grain.flow)
  }

  entry
}

// Sketched entries seldom explain anything, so they may come after the five that do.
pub fn sketched_entries(sketches: ExplanationSketches, has_true_ones: Bool) -> List<Explanation> {
  true_ones = if has_true_ones { explanations.parse("[{true_entries.join(", ")}]") } else { [] }
  true_ones + sketches.map(sketch => sketch.explanation(:round))
}
