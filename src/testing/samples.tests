// The pumps, jobs and explanations that the tests share.
import ../exceptions { Exception }
import ../jobs { CubicMetersPerHour, Flow, Job, Lift, Pump, Years }
import ../old_routine { OldRoutine, Run }
import ../reruns { AuditTrial }
import ../trials { Trial }
import ./builders { job, named_pump, pipes, pump, single }

// These two lose 1 m of head for each 25 m3/h.
pub fn strong_pump() -> Pump { pump([(0, 40), (1000, 0)]) }
pub fn weak_pump() -> Pump { pump([(0, 20), (500, 0)]) }

pub fn linear() -> Pump { named_pump("L", [(0, 50), (500, 0)]) }
pub fn straight() -> Pump { named_pump("Straight", [(0, 48), (600, 24)]) }
pub fn kx200() -> Pump { named_pump("KX-200", [(0, 40), (200, 20)]) }
pub fn standby() -> Pump { named_pump("Standby", [(0, 20), (100, 5)]) }

pub fn rs400() -> Pump {
  named_pump("RS-400", [(0, 48), (200, 45), (400, 38), (600, 24)])
}

pub fn rs150() -> Pump {
  named_pump("RS-150", [(0, 32), (100, 29), (200, 22), (260, 15)])
}

// 40 - 0.04 q = 10.1 + 10 (q / 500)^2 just short of 500, and no exception fires.
pub fn ordinary() -> Job { job(:single, [strong_pump()], pipes(10.1, 10, 500)) }

// The ordinary job with made-up answers, for which neither solver is run.
pub fn trial(old_flow: CubicMetersPerHour?, new_flow: Flow?, fired: List<Exception> = []) -> Trial {
  Trial { job: ordinary(), old_run: Run { flow: old_flow, fired }, new_flow }
}

type MadeUpRoutine {
  usual_flow: CubicMetersPerHour?,
  without: List<(Exception, CubicMetersPerHour?)>,
}

MadeUpRoutine is OldRoutine {
  fn run(self, _job: Job, switched_off: [Exception]) -> Run {
    listed = @without.first_where(one => switched_off.has(one.0))
    Run { flow: if listed is some(one) { one.1 } else { @usual_flow }, fired: [] }
  }
}

// Adds made-up reruns, which have these flows without these exceptions, and otherwise the old flow.
pub fn with_reruns(
  take made_up: Trial,
  without: List<(Exception, CubicMetersPerHour?)> = [],
) -> AuditTrial {
  with OldRoutine = MadeUpRoutine { usual_flow: made_up.old_run.flow, without } {
    AuditTrial.of(made_up)
  }
}

pub fn town_main() -> Job {
  Job { ..single("Town main", rs400(), 18, 16, 400), saved_flow: 430 }
}

pub fn laundry() -> Job {
  Job { ..single("Laundry", rs400(), 15, 20, 400), celsius: 88 }
}

pub fn victorian_main() -> Job {
  single("Victorian main", rs400(), 16, 22, 400, age_years: 70)
}

pub fn hilltop() -> Job { single("Hilltop", rs150(), 34, 6, 150) }

pub fn mill_lane_lift() -> Job {
  Job { ..single("Mill Lane lift", rs400(), 38, 4, 300), site: "Mill Lane" }
}

pub fn flood_bypass() -> Job { single("Flood bypass", rs400(), 4, 6, 500) }

// With the default lift and new pipes, it gives 300 m3/h. At a lift of 48 or more, nothing flows.
pub fn at_site(site: Str, name: Str, lift: Lift = 28, age_years: Years = 0) -> Job {
  Job { ..single(name, straight(), lift, 8, 300, age_years), site }
}

pub fn canal_street() -> Job {
  Job { ..single("Canal Street", rs400(), 20, 15, 400, age_years: 27), site: "Canal Basin" }
}

pub fn dry_tower() -> Job {
  Job { ..at_site("Mill Lane", "Dry tower", lift: 50, age_years: 70), celsius: 90 }
}

// The old routine gives up on it, by stepping below the level end of the first pump's curve.
pub fn level_end(name: Str, lift: Lift) -> Job {
  pumps = [pump([(0, 40), (100, 30), (200, 30)]), pump([(0, 45.05), (300, 20)])]
  Job { name, arrangement: :parallel, pumps, pipes: pipes(lift, 5, 300) }
}

// These five entries correct just as his exceptions do.
pub const old_pipe = `{"exception": "old-pipe", "why": "Cast iron furs up.", `
  + `"when": {"older_than": 25}, "add_loss_per_year": 1.5}`

pub const cold_glycol = `{"exception": "cold-glycol", "why": "It thickens.", `
  + `"when": {"fluid": "glycol", "celsius_below": 5}, "add_loss": 35}`

pub const mill_lane = `{"exception": "mill-lane", "why": "The survey was wrong.", `
  + `"when": {"site": "Mill Lane"}, "add_lift": 1.8}`

pub const hot_water = `{"exception": "hot-water", "why": "It cavitates.", `
  + `"when": {"fluid": "water", "celsius_from": 80}, "cut_flow": 8}`

pub const motor_trips = `{"exception": "kx200", "why": "The motor trips.", `
  + `"when": {"model": "KX-200"}, "max_flow": 120}`

pub const true_entries: List<Text> = [old_pipe, cold_glycol, mill_lane, hot_water, motor_trips]

// A file as a person would write it, whose jobs have the strong pump and the weak one.
pub const three_jobs = """
  [
    \{"name": "Pair", "arrangement": "parallel",
     "pumps": [
       \{"model": "strong", "curve": [\{"flow": 0, "head": 40}, \{"flow": 1000, "head": 0}]},
       \{"model": "weak", "curve": [\{"flow": 0, "head": 20}, \{"flow": 500, "head": 0}]}],
     "pipes": \{"lift": 25.05, "loss": 0, "at_flow": 100}, "saved_flow": 375},
    \{"name": "Laundry", "celsius": 90,
     "pumps": [\{"curve": [\{"flow": 0, "head": 40}, \{"flow": 1000, "head": 0}]}],
     "pipes": \{"lift": 20.1, "loss": 0, "at_flow": 100}},
    \{"name": "Downhill",
     "pumps": [\{"curve": [\{"flow": 0, "head": 40}, \{"flow": 1000, "head": 0}]}],
     "pipes": \{"lift": -4.1, "loss": 0, "at_flow": 100}}
  ]
  """
