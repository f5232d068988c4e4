// Jobs and explanations that the tests of `--explained` share.
import ./builders { pipes, pump }
import ../jobs { Flow, Head, Job, Lift, Pipes, Pump, Years }

fn named(model: Str, points: List<(Flow, Head)>) -> Pump { Pump { ..pump(points), model } }

pub fn linear() -> Pump { named("L", [(0, 50), (500, 0)]) }
pub fn kx200() -> Pump { named("KX-200", [(0, 40), (200, 20)]) }
pub fn standby() -> Pump { named("Standby", [(0, 20), (100, 5)]) }
pub fn rs400() -> Pump { named("RS-400", [(0, 48), (200, 45), (400, 38), (600, 24)]) }
pub fn rs150() -> Pump { named("RS-150", [(0, 32), (100, 29), (200, 22), (260, 15)]) }

pub fn single(
  name: Str,
  only: Pump,
  lift: Lift,
  loss: Head,
  at_flow: Flow,
  age_years: Years = 0,
) -> Job {
  Job { name, pumps: [only], pipes: Pipes { ..pipes(lift, loss, at_flow), age_years } }
}

pub fn town_main() -> Job {
  Job { ..single("Town main", rs400(), 18, 16, 400), saved_flow: 430 }
}

pub fn laundry() -> Job {
  Job { ..single("Laundry", rs400(), 15, 20, 400), celsius: 88 }
}

pub fn victorian_main() -> Job {
  single("Victorian main", rs400(), 16, 22, 400, age_years: 70)
}

pub fn hilltop() -> Job { single("Hilltop", rs150(), 34, 6, 150) }

pub fn mill_lane_lift() -> Job {
  Job { ..single("Mill Lane lift", rs400(), 38, 4, 300), site: "Mill Lane" }
}

pub const old_pipe = `{"exception": "old-pipe", "why": "Cast iron furs up.", `
  + `"when": {"older_than": 25}, "add_loss_per_year": 1.5}`

pub const cold_glycol = `{"exception": "cold-glycol", "why": "It thickens.", `
  + `"when": {"fluid": "glycol", "celsius_below": 5}, "add_loss": 35}`

pub const mill_lane = `{"exception": "mill-lane", "why": "The survey was wrong.", `
  + `"when": {"site": "Mill Lane"}, "add_lift": 1.8}`

pub const hot_water = `{"exception": "hot-water", "why": "It cavitates.", `
  + `"when": {"fluid": "water", "celsius_from": 80}, "cut_flow": 8}`

pub const motor_trips = `{"exception": "kx200", "why": "The motor trips.", `
  + `"when": {"model": "KX-200"}, "max_flow": 120}`
