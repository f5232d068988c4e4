// Jobs and explanations whose parts are picked from a few of each. The audit's rules often overlap
// on these, and seldom on sketched ones.
import ../explanations { Explanation }
import ../jobs { Celsius, Fluid, Job, Years }
import ./builders { reason }
import ./samples { at_site, cold_glycol, hot_water, level_end, mill_lane, motor_trips, old_pipe }

pub data JobPick { layout: Layout, age: Age, liquid: Liquid, is_at_mill_lane: Bool, is_kx200: Bool }
pub type JobPicks = List<JobPick> where it.size <= 3

pub type Layout = flowing | trickling | dry | runs_out | given_up | runs_out_and_given_up

// Half of the picks have new pipes.
pub table Age | years: Years {
  new         | 0
  also_new    | 0
  barely_old  | 26
  very_old    | 45
}

pub table Liquid | fluid: Fluid | celsius: Celsius {
  warm_water     | :water       | 79.9
  hot_water      | :water       | 80
  cold_glycol    | :glycol      | 0
  hot_glycol     | :glycol      | 80
}

fn JobPick.job(self, name: Str) -> Job {
  site = if @is_at_mill_lane { "Mill Lane" } else { "Dock" }
  var made = match @layout {
    :flowing => at_site(site, name)
    :trickling => at_site(site, name, lift: 40)
    :dry => at_site(site, name, lift: 50)
    :runs_out => at_site(site, name, lift: -40)
    :given_up => Job { ..level_end(name, 25), site }
    :runs_out_and_given_up => Job { ..level_end(name, 10), site }
  }

  made.pipes.age_years = @age.years
  if @is_kx200 { made.pumps[made.pumps.size - 1].model = "KX-200" }
  Job { ..made, fluid: @liquid.fluid, celsius: @liquid.celsius }
}

pub fn picked_jobs(picks: [JobPick]) -> List<Job> {
  List.filled_by(picks.size, i => picks[i].job("job-{i}"))
}

pub data ExplanationPick { correction: Correction, amount: Amount }
pub type ExplanationPicks = List<ExplanationPick> where it.size <= 4
pub type Amount = right | too_small | too_large | reason_only

// The true entry for each of the five, with its amount, one that corrects too little and one that
// corrects too much.
pub table Correction | source: Str | right: Str | too_small: Str | too_large: Str {
  old_pipe           | old_pipe    | "1.5"      | "0.5"          | "3.75"
  cold_glycol        | cold_glycol | "35"       | "10"           | "75"
  mill_lane          | mill_lane   | "1.8"      | "0.5"          | "4"
  hot_water          | hot_water   | "8"        | "5"            | "15"
  kx200              | motor_trips | "120"      | "125"          | "110"
}

pub fn ExplanationPick.explanation(self) -> Explanation {
  amount = match @amount {
    :right | :reason_only => @correction.right
    :too_small => @correction.too_small
    :too_large => @correction.too_large
  }

  source = @correction.source.replace(": {@correction.right}}", ": {amount}}")
  entry = explanations.parse("[{source}]")[0]
  if @amount is :reason_only { reason(entry.exception) } else { entry }
}
