// These tests call the real C code. Each crossing is worked out by hand.
import ./helpers { Sketch, job, pipes, pump, strong_pump, weak_pump }
import ./jobs { Celsius, Fluid, Pump, Years }

fn unpatched(tried: Job) -> CubicMetersPerHour? { OldRoutine.run(tried, Exception.all).flow }

test "one pump is stepped to the next 5 m3/h past the crossing" {
  // 40 - 0.04 q = 19.9 at 502.5.
  expect unpatched(job(:single, [strong_pump()], pipes(19.9, 0, 100))) == 505
}

test "pumps in series add their heads" {
  // 60 - 0.08 q = 20 + 16 (q / 300)^2 at 300, and the extra lift takes a little off.
  expect unpatched(job(:series, [strong_pump(), weak_pump()], pipes(20.1, 16, 300))) == 300
}

test "pumps in parallel are stepped to the next 0.1 m past the crossing" {
  // At 10 m they give 750 and 250.
  expect unpatched(job(:parallel, [strong_pump(), weak_pump()], pipes(10.05, 0, 100))) == 1000
}

test "the routine gives up when it runs out of steps" {
  giant = pump([(0, 40), (9_000_000, 0)])
  expect unpatched(job(:single, [giant], pipes(10, 0, 100))) is none
}

// Checks that a job triggers just this exception, and its flow with the exception on and off.
fn check_exception(
  exception: Exception,
  tried: Job,
  on: CubicMetersPerHour,
  off: CubicMetersPerHour,
) {
  expect OldRoutine.run(tried, []) == Run { flow: on, fired: [exception] }
  expect OldRoutine.run(tried, [exception]).flow == off
}

test "dead_head" {
  tried = job(:parallel, [strong_pump()], pipes(40, 0, 100))
  check_exception(:dead_head, tried, on: 0, off: 2.5)
}

test "small_pump" {
  tried = job(:single, [pump([(0, 40), (40, 0)])], pipes(18.95, 0, 100))
  expect OldRoutine.run(tried, []) == Run { flow: 21.1, fired: [:small_pump] }
  expect unpatched(tried) == 25
}

test "last_step" {
  tried = job(:single, [strong_pump()], pipes(35.9, 0, 100))
  check_exception(:last_step, tried, on: 102.5, off: 105)
}

test "check_valve" {
  tried = job(:parallel, [strong_pump(), weak_pump()], pipes(25.05, 0, 100))
  check_exception(:check_valve, tried, on: 375, off: 250)
}

test "flat_curve" {
  tried = job(:parallel, [pump([(0, 10), (1000, 9)])], pipes(9.552, 0, 100))
  check_exception(:flat_curve, tried, on: 450, off: 500)
}

test "twin_pumps" {
  // Each pump gives 500 at 20 m, less a little for the extra lift.
  tried = job(:parallel, [strong_pump(), strong_pump()], pipes(10.25, 10, 1000))
  check_exception(:twin_pumps, tried, on: 1000, off: 995)
}

test "end_of_curve" {
  tried = job(:single, [pump([(0, 40), (500, 20)])], pipes(10.1, 0, 100))
  check_exception(:end_of_curve, tried, on: 500, off: 750)
}

// 40 - 0.04 q = 10.1 + 10 (q / 500)^2 just short of 500, and no exception fires.
fn ordinary() -> Job { job(:single, [strong_pump()], pipes(10.1, 10, 500)) }

fn fired_by(tried: Job) -> List<Exception> { OldRoutine.run(tried, []).fired }

test "old_pipe" {
  var tried = ordinary()
  tried.pipes.age_years = 25
  expect fired_by(tried).is_empty()
  tried.pipes.age_years = 65
  check_exception(:old_pipe, tried, on: 440, off: 500)
}

test "cold_glycol" {
  check_exception(
    :cold_glycol,
    Job { ..ordinary(), fluid: :glycol, celsius: 4.9 },
    on: 465,
    off: 500,
  )
  expect fired_by(Job { ..ordinary(), fluid: :glycol, celsius: 5 }).is_empty()
  expect fired_by(Job { ..ordinary(), celsius: 4.9 }).is_empty()
}

test "mill_lane" {
  check_exception(:mill_lane, Job { ..ordinary(), site: "Mill Lane" }, on: 480, off: 500)
  expect fired_by(Job { ..ordinary(), site: "Mill Lane East" }).is_empty()
}

test "hot_water" {
  check_exception(:hot_water, Job { ..ordinary(), celsius: 80 }, on: 460, off: 500)
  expect fired_by(Job { ..ordinary(), celsius: 79.9 }).is_empty()
  expect fired_by(Job { ..ordinary(), fluid: :glycol, celsius: 80 }).is_empty()
}

test "kx200" {
  tried = Job { ..ordinary(), pumps: [Pump { ..strong_pump(), model: "KX-200" }] }
  check_exception(:kx200, tried, on: 120, off: 500)
}

expect Exception.all.size == 12

// The audit relies on both of these, when it takes what fired as what a job triggers.
test "what's switched off never fires, and what doesn't fire changes nothing" (
  sketch: Sketch,
  switched_off: List<Exception>,
  fluid: Fluid,
  celsius: Celsius,
  age_years: Years,
  has_known_names: Bool,
) {
  var tried = Job { ..sketch.job(), fluid, celsius }
  tried.pipes.age_years = age_years
  if has_known_names {
    tried.site = "Mill Lane"
    tried.pumps[0].model = "KX-200"
  }

  run = OldRoutine.run(tried, switched_off)
  expect not run.fired.any(exception => switched_off.has(exception))

  idle = Exception.all.filter(exception => not run.fired.has(exception))
  expect OldRoutine.run(tried, idle) == run
}
