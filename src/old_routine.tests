// These tests call the real C code. Each crossing is worked out by hand.
import sim
import tasks
import ./jobs { Arrangement, Meters, Pipes, Pump }
import ./testing/builders { job, pipes, pump }
import ./testing/samples { ordinary, strong_pump, weak_pump }
import ./testing/sketches { Situation }

fn patched(tried: Job) -> CubicMetersPerHour? { OldRoutine.run(tried, []).flow }
fn unpatched(tried: Job) -> CubicMetersPerHour? { OldRoutine.run(tried, Exception.all).flow }

test "one pump is stepped to the next 5 m3/h past the crossing" {
  // 40 - 0.04 q = 19.9 at 502.5.
  expect unpatched(job(:single, [strong_pump()], pipes(19.9, 0, 100))) == 505
}

test "pumps in series add their heads" {
  // 60 - 0.08 q = 20 + 16 (q / 300)^2 at 300, and the extra lift takes a little off.
  expect unpatched(job(:series, [strong_pump(), weak_pump()], pipes(20.1, 16, 300))) == 300
}

test "pumps in parallel are stepped to the next 0.1 m past the crossing" {
  // At 10 m they give 750 and 250.
  expect unpatched(job(:parallel, [strong_pump(), weak_pump()], pipes(10.05, 0, 100))) == 1000
}

test "the routine gives up when it runs out of steps" {
  giant = pump([(0, 40), (9_000_000, 0)])
  expect unpatched(job(:single, [giant], pipes(10, 0, 100))) is none
}

// Checks that a job triggers just this exception, and its flow with the exception on and off.
fn check_exception(
  exception: Exception,
  tried: Job,
  on: CubicMetersPerHour,
  off: CubicMetersPerHour,
) {
  expect OldRoutine.run(tried, []) == Run { flow: on, fired: [exception] }
  expect OldRoutine.run(tried, [exception]).flow == off
}

test "dead_head" {
  tried = job(:parallel, [strong_pump()], pipes(40, 0, 100))
  check_exception(:dead_head, tried, on: 0, off: 2.5)
}

test "small_pump" {
  tried = job(:single, [pump([(0, 40), (40, 0)])], pipes(18.95, 0, 100))
  expect OldRoutine.run(tried, []) == Run { flow: 21.1, fired: [:small_pump] }
  expect unpatched(tried) == 25
}

test "last_step" {
  tried = job(:single, [strong_pump()], pipes(35.9, 0, 100))
  check_exception(:last_step, tried, on: 102.5, off: 105)
}

test "check_valve" {
  tried = job(:parallel, [strong_pump(), weak_pump()], pipes(25.05, 0, 100))
  check_exception(:check_valve, tried, on: 375, off: 250)
}

test "flat_curve" {
  tried = job(:parallel, [pump([(0, 10), (1000, 9)])], pipes(9.552, 0, 100))
  check_exception(:flat_curve, tried, on: 450, off: 500)
}

test "twin_pumps" {
  // Each pump gives 500 at 20 m, less a little for the extra lift.
  tried = job(:parallel, [strong_pump(), strong_pump()], pipes(10.25, 10, 1000))
  check_exception(:twin_pumps, tried, on: 1000, off: 995)
}

test "end_of_curve" {
  tried = job(:single, [pump([(0, 40), (500, 20)])], pipes(10.1, 0, 100))
  check_exception(:end_of_curve, tried, on: 500, off: 750)
}

fn fired_by(tried: Job) -> List<Exception> { OldRoutine.run(tried, []).fired }

test "old_pipe" {
  var tried = ordinary()
  tried.pipes.age_years = 25
  expect fired_by(tried).is_empty()
  tried.pipes.age_years = 65
  check_exception(:old_pipe, tried, on: 440, off: 500)
}

test "cold_glycol" {
  check_exception(
    :cold_glycol,
    Job { ..ordinary(), fluid: :glycol, celsius: 4.9 },
    on: 465,
    off: 500,
  )
  expect fired_by(Job { ..ordinary(), fluid: :glycol, celsius: 5 }).is_empty()
  expect fired_by(Job { ..ordinary(), celsius: 4.9 }).is_empty()
}

test "mill_lane" {
  check_exception(:mill_lane, Job { ..ordinary(), site: "Mill Lane" }, on: 480, off: 500)
  expect fired_by(Job { ..ordinary(), site: "Mill Lane East" }).is_empty()
}

test "hot_water" {
  check_exception(:hot_water, Job { ..ordinary(), celsius: 80 }, on: 460, off: 500)
  expect fired_by(Job { ..ordinary(), celsius: 79.9 }).is_empty()
  expect fired_by(Job { ..ordinary(), fluid: :glycol, celsius: 80 }).is_empty()
}

test "kx200" {
  tried = Job { ..ordinary(), pumps: [Pump { ..strong_pump(), model: "KX-200" }] }
  check_exception(:kx200, tried, on: 120, off: 500)
}

test "an exception that changes the pipes or the flow does so in every arrangement" {
  arrangement = each(Arrangement.all)
  var plain = job(arrangement, [strong_pump()], pipes(10.13, 10, 500))
  if arrangement is not :single { plain.pumps.push(pump([(0, 39), (900, 0)])) }

  aged = Job { ..plain, pipes: Pipes { ..plain.pipes, age_years: 65 } }
  expect patched(aged) == unpatched(Job { ..plain, pipes: pipes(10.13, 16, 500) })
  expect patched(Job { ..plain, fluid: :glycol, celsius: 0 })
    == unpatched(Job { ..plain, pipes: pipes(10.13, 13.5, 500) })
  expect patched(Job { ..plain, site: "Mill Lane" })
    == unpatched(Job { ..plain, pipes: pipes(11.93, 10, 500) })

  // The two answers are rounded to the liter separately.
  cold = unpatched(plain) else panic("the curves cross")
  hot = patched(Job { ..plain, celsius: 90 }) else panic("the curves cross")
  expect (hot.units * 100 - cold.units * 92).abs() < 100

  expect patched(Job { ..plain, pipes: pipes(80, 10, 500) }) == 0
  expect patched(Job { ..plain, pipes: pipes(-20, 0, 500) }) == match arrangement {
    :single => 1000
    :parallel => 1900
    :series => 900
  }

  plain.pumps[plain.pumps.size - 1].model = "KX-200"
  expect patched(plain) == 120
}

expect Exception.all.size == 12

// The audit relies on both of these, when it takes what fired as what a job triggers.
test "what's switched off never fires, and what doesn't fire changes nothing" (
  situation: Situation,
  switched_off: List<Exception>,
) {
  tried = situation.job()
  run = OldRoutine.run(tried, switched_off)
  expect not run.fired.any(exception => switched_off.has(exception))

  idle = Exception.all.filter(exception => not run.fired.has(exception))
  expect OldRoutine.run(tried, idle) == run
  for exception in idle {
    expect OldRoutine.run(tried, switched_off + [exception]) == run
  }
}

// An exception that ignored its switch and never reported itself would pass the test above.
test "with every exception off, nothing matters but the curves" (situation: Situation) {
  expect unpatched(situation.job()) == unpatched(situation.sketch.job(situation.grain))
}

// Says whether an exception applies to a job when it's the only one that's on, going by its
// summary. It's none if the job is too near the edge for floats, or if a stepping solver's answer
// decides.
fn should_fire(exception: Exception, tried: Job) -> Bool? {
  is_parallel = tried.arrangement is :parallel
  shutoffs = tried.pumps.map(one => one.curve[0].head)
  ends = tried.pumps.map(one => one.curve[one.curve.size - 1].flow)
  flow = unpatched(tried)
  match exception {
    :dead_head => {
      top: Meters = if is_parallel { try shutoffs.max() } else { shutoffs.sum() }
      if top == tried.pipes.lift and tried.arrangement is :series {
        none
      } else {
        tried.pipes.lift >= top
      }
    }
    :small_pump => not is_parallel and ends.any(end => end < 50)
    :last_step => not is_parallel and flow is some(stepped) and stepped < 250
    :check_valve => if is_parallel and shutoffs.min() != shutoffs.max() { none } else { false }
    :flat_curve => {
      // A curve starts flat if it loses less than 5 micrometers for each liter per hour.
      excesses = tried.pumps.map(one => {
        (one.curve[0].head - one.curve[1].head).units - 5 * one.curve[1].flow.units
      })

      least = try excesses.min()
      if is_parallel and least == 0 { none } else { is_parallel and least < 0 }
    }
    :twin_pumps => is_parallel
      and tried.pumps.size > 1
      and tried.pumps.all(one => one.curve == tried.pumps[0].curve)
    :end_of_curve => is_over(flow, if is_parallel { ends.sum() } else { try ends.min() })
    :old_pipe => tried.pipes.age_years > 25
    :cold_glycol => tried.fluid is :glycol and tried.celsius < 5
    :mill_lane => tried.site == "Mill Lane"
    :hot_water => if tried.fluid is :water and tried.celsius >= 80 {
      flow.map(_ => true)
    } else {
      false
    }
    :kx200 => if tried.pumps.any(one => one.model == "KX-200") { is_over(flow, 120) } else { false }
  }
}

fn is_over(flow: CubicMetersPerHour?, limit: CubicMetersPerHour) -> Bool? {
  found = try flow
  if found == limit { none } else { found > limit }
}

test "each exception fires just when its summary says" (situation: Situation) {
  tried = situation.job()
  for exception in Exception.all {
    expected = should_fire(exception, tried) else continue
    others = Exception.all.filter(other => other != exception)
    expect (exception, OldRoutine.run(tried, others).fired.has(exception)) == (exception, expected)
  }
}

// Generated jobs seldom land on these edges.
test "an exception about size starts just where its summary says" {
  lifted = pipes(19.9, 0, 100)
  expect fired_by(job(:single, [pump([(0, 40), (49.999, 0)])], lifted)).has(:small_pump)
  expect not fired_by(job(:single, [pump([(0, 40), (50, 0)])], lifted)).has(:small_pump)

  expect fired_by(job(:parallel, [pump([(0, 40), (200.001, 39)])], lifted)).has(:flat_curve)
  expect not fired_by(job(:parallel, [pump([(0, 40), (200, 39)])], lifted)).has(:flat_curve)

  // These cross at 242.5 and 247.5, which take 49 steps and 50.
  expect fired_by(job(:single, [strong_pump()], pipes(30.3, 0, 100))) == [:last_step]
  expect fired_by(job(:single, [strong_pump()], pipes(30.1, 0, 100))).is_empty()

  // These cross at 120.025 and 119.975.
  kx200 = Pump { ..strong_pump(), model: "KX-200" }
  expect fired_by(job(:single, [kx200], pipes(35.199, 0, 100))).has(:kx200)
  expect not fired_by(job(:single, [kx200], pipes(35.201, 0, 100))).has(:kx200)
}

// These are left as he wrote them. NOTES.md says how they bear on what a job triggers.
test "at an exact tie, his floats decide what fires" {
  stacked = [pump([(0, 1.1), (100, 0)]), pump([(0, 2.2), (100, 0)])]
  expect not fired_by(job(:series, stacked, pipes(3.3, 1, 10))).has(:dead_head)
  expect fired_by(job(:single, [pump([(0, 40), (5.1, 20)])], pipes(20, 0, 10))).has(:end_of_curve)
}

test "the routine gives up below a parallel curve's level end, before it adjusts the flow" {
  level_end = pump([(0, 40), (100, 20), (200, 20)])
  hot = Job { ..job(:parallel, [level_end], pipes(1, 1, 200)), celsius: 90 }
  expect OldRoutine.run(hot, []) == Run { flow: none, fired: [] }
}

test "the check valve counts only if it's still shut at the last step" {
  // The weak pump's valve opens at 20 m.
  pumps = [strong_pump(), weak_pump()]
  expect fired_by(job(:parallel, pumps, pipes(20.15, 0, 100))) == [:check_valve]
  expect fired_by(job(:parallel, pumps, pipes(19.95, 0, 100))).is_empty()
}

test "an exception that's applied and isn't reported stops the run" {
  hot = Job { ..ordinary(), celsius: 90 }
  expect checked_run(hot, []) == Run { flow: 460, fired: [:hot_water] }

  sim.allow_panics(1)
  OldRoutine.run.answer_next(Run { flow: 460, fired: [] })
  expect tasks.isolated(() => checked_run(hot, [])) fails tasks.StopReport { .. }
}
