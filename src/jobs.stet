// A saved job: some pumps, the pipes that they feed, and what was noted about the site.
//
// Pressure is given as head, the height of a column of the fluid. The ranges are far beyond any
// real station, and keep the solver's exact arithmetic from overflowing.
import json { Json }

pub type CubicMetersPerHour = Decimal(3)
pub type Meters = Decimal(6)
pub type Percent = Decimal(2)

pub type Flow = CubicMetersPerHour where 0 <= it <= 10_000_000
pub type Head = Meters where 0 <= it <= 10_000

// It's negative if the pipes end below where they start.
pub type Lift = Meters where -10_000 <= it <= 10_000

pub type Celsius = Decimal(1) where -273 <= it <= 1000
pub type Years = Int where 0 <= it <= 1000

// A name is printed, and is passed to C, where a zero byte would cut it short.
pub type Name = Text
  where not it.chars.any(char => char.is_unsafe_to_print()), "can't have control characters"

pub data Point { flow: Flow, head: Head }

// Points from a datasheet, which are joined by straight lines. A curve that rose could meet the
// pipes' curve more than once.
pub type Curve = List<Point>
  where it.size >= 2, "needs at least two points",
    it[0].flow == 0, "has to start at zero flow",
    every i in 1..it.size { it[i - 1].flow < it[i].flow }, "has to be in order of rising flow",
    every i in 1..it.size { it[i - 1].head >= it[i].head }, "can't gain head as the flow rises"

pub data Pump { model: Name = "", curve: Curve }

// The pipes need `lift` before anything flows. They lose `loss` more to friction when they carry
// `at_flow`, and that loss grows with the square of the flow.
pub data Pipes { lift: Lift, loss: Head, at_flow: Flow, age_years: Years = 0 }
  where at_flow > 0, "at_flow has to be above zero"

pub type Arrangement = single | parallel | series
pub type Fluid = water | glycol

pub data Job {
  name: Name,
  arrangement: Arrangement = :single,
  pumps: List<Pump>,
  pipes: Pipes,
  site: Name = "",
  fluid: Fluid = :water,
  celsius: Celsius = 20,
  saved_flow: Flow? = none,  // The answer that was filed with the job.
}
  where pumps.size >= 1, "needs at least one pump",
    arrangement is not :single or pumps.size == 1, "several pumps have to be parallel or series",
    arrangement is not :parallel
      or pumps.sum(pump => pump.curve[pump.curve.size - 1].flow) <= 10_000_000,
    "the pumps' flows can't add up to more than 10000000"

pub Job is Json

// A site that the user asks for. It can't be empty, which is how a job says that it has no site.
pub type Site = Text where not it.is_empty(), "can't be empty"

// A run covers the jobs at the site that was asked for, or all of them if none was.
pub spec fn is_covered(job: Job, site: Site?) -> Bool {
  if site is some(name) { job.site == name }
}

pub fn Job.is_at(self, site: Site?) -> Bool {
  claim result == is_covered(self, site)

  name = site else return true
  @site == name
}

// An unknown field is refused, since a misspelled one could make an exception look unused.
pub fn parse(source: [u8]) -> List<Job> { json.decode_strict<List<Job>>(source) }
