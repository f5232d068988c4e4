import ./explanations { Conditions, Cut, Increase }
import ./jobs { Years }
import ./testing/builders { job, pipes, pump, reason }
import ./testing/samples { strong_pump, weak_pump }
import ./testing/sketches { ExplanationSketches, Situation }
import ./testing/solver_model { model_corrected }

fn aged(age_years: Years, lift: Lift, loss: Head) -> Job {
  job(:single, [strong_pump()], Pipes { ..pipes(lift, loss, 500), age_years })
}

fn more_lift(meters: Lift) -> Explanation { Explanation { ..reason(:mill_lane), add_lift: meters } }

fn more_loss(percent: Increase) -> Explanation {
  Explanation { ..reason(:cold_glycol), add_loss: percent }
}

fn yearly_loss(percent: Increase, older_than: Years) -> Explanation {
  Explanation { ..reason(:old_pipe), when: Conditions { older_than }, add_loss_per_year: percent }
}

test "lifts add up, and only their total has to be within the limits" {
  expect corrected_pipes(aged(0, 10, 5), [more_lift(1.8), more_lift(-0.3)]) == pipes(11.5, 5, 500)
  expect corrected_pipes(aged(0, 9999, 5), [more_lift(10_000), more_lift(-9999)]).lift == 10_000
  expect corrected_pipes(aged(0, 10_000, 5), [more_lift(0.000001)]) fails BeyondLimits {
    job_name: "test",
    quantity: :lift,
  }

  expect corrected_pipes(aged(0, -10_000, 5), [more_lift(-0.000001)]) fails BeyondLimits {
    job_name: "test",
    quantity: :lift,
  }
}

test "a loss for each year counts the years past its own age" {
  expect corrected_pipes(aged(25, 10, 10), [yearly_loss(1.5, 25)]).loss == 10
  expect corrected_pipes(aged(26, 10, 10), [yearly_loss(1.5, 25)]).loss == 10.15
  expect corrected_pipes(aged(65, 10, 10), [yearly_loss(1.5, 25), yearly_loss(1, 55)]).loss == 17.6
}

test "the losses multiply, and are rounded up only once" {
  expect corrected_pipes(aged(65, 10, 10), [yearly_loss(1.5, 25), more_loss(35)]).loss == 21.6

  // Rounding after each would give 0.000004.
  expect corrected_pipes(aged(0, 10, 0.000001), List.filled(3, more_loss(10))).loss == 0.000002

  // 1.0001 to the power of 1000 is 1.10516539...
  expect corrected_pipes(aged(0, 10, 1), List.filled(1000, more_loss(0.01))).loss == 1.105166
}

test "a loss may reach its limit, and no factor is too large to refuse" {
  expect corrected_pipes(aged(0, 10, 5000), [more_loss(100)]).loss == 10_000
  expect corrected_pipes(aged(0, 10, 5000.000001), [more_loss(100)]) fails BeyondLimits {
    job_name: "test",
    quantity: :loss,
  }

  enormous = List.filled(50, yearly_loss(1000, 0))
  expect corrected_pipes(aged(1000, 10, 0.000001), enormous) fails BeyondLimits { .. }
  expect corrected_pipes(aged(1000, 10, 0), enormous).loss == 0
}

test "an entry whose conditions don't hold leaves the pipes alone" {
  entry = each(more_lift(1), more_loss(1), yearly_loss(1, 0))
  elsewhere = Explanation { ..entry, when: Conditions { ..entry.when, site: "Mill Lane" } }
  expect corrected_pipes(aged(30, 10, 5), [elsewhere]) == aged(30, 10, 5).pipes
}

fn cut(percent: Cut) -> Explanation { Explanation { ..reason(:hot_water), cut_flow: percent } }

fn cap(flow: Flow, exception: Exception = :kx200) -> Explanation {
  Explanation { ..reason(exception), max_flow: flow }
}

// The job's flow and then each pump's, and what it's corrected for.
fn outcome(tried: Job, entries: [Explanation]) -> (List<Flow>, List<Exception>) {
  answer = solve(tried, entries)
  crossing = answer.crossing else return ([], answer.corrected_for)
  ([crossing.flow] + crossing.duties.map(duty => duty.flow), answer.corrected_for)
}

fn crossing_at_500() -> Job { aged(0, 10, 10) }

test "the crossing is found in the corrected pipes" {
  expect outcome(aged(0, 8, 5), [more_lift(2), more_loss(100)])
    == ([500, 500], [:cold_glycol, :mill_lane])
}

test "a reason corrects nothing, but a correction of zero counts" {
  expect outcome(crossing_at_500(), [reason(:old_pipe)]) == ([500, 500], [])
  expect outcome(crossing_at_500(), [cut(0), more_lift(0), cut(0)])
    == ([500, 500], [:mill_lane, :hot_water])
}

test "the cuts multiply, and are rounded down only once" {
  expect outcome(crossing_at_500(), [cut(8), cut(10)]).0 == [414, 414]
  expect outcome(crossing_at_500(), [cut(100)]).0 == [0, 0]

  // They cross at 0.01 m3/h, and rounding after each cut would leave 0.007.
  expect outcome(aged(0, 39.9996, 0), List.filled(3, cut(1))).0 == [0.009, 0.009]
}

test "a cap applies only to a flow that's above it after the cuts" {
  expect outcome(crossing_at_500(), [cap(500)]) == ([500, 500], [])
  expect outcome(crossing_at_500(), [cap(499.999)]) == ([499.999, 499.999], [:kx200])
  expect outcome(crossing_at_500(), [cap(460), cut(8)]) == ([460, 460], [:hot_water])
  expect outcome(crossing_at_500(), [cap(400), cut(8)]) == ([400, 400], [:hot_water, :kx200])
}

test "every cap below the flow applies, and the least is the answer" {
  caps = [cap(120), cap(300, :small_pump), cap(600, :dead_head)]
  expect outcome(
    crossing_at_500(),
    each(caps.sorted_by(one => one.max_flow else 0), caps.reversed()),
  ) == ([120, 120], [:small_pump, :kx200])
}

test "no answer stays no answer, which is corrected by all but a cap" {
  expect outcome(aged(0, -5, 0), [cap(0), cut(100), more_lift(1)]) == ([], [:mill_lane, :hot_water])
}

test "a job with no flow can be cut and capped" {
  expect outcome(aged(0, 41, 0), [cap(0), cut(50)]) == ([0, 0], [:hot_water])
}

test "each pump's flow shrinks as the job's does, and an overpowered one stays shut" {
  pair = job(:parallel, [strong_pump(), weak_pump()], pipes(6, 4, 1000))
  expect outcome(pair, [cap(100.001)]).0 == [100.001, 75, 25]

  // At 400 m3/h the weak pump is overpowered. At 100, the pipes would need only 9 m.
  overpowered = job(:parallel, [weak_pump(), strong_pump()], pipes(8, 16, 400))
  expect outcome(overpowered, [cap(100)]).0 == [100, 0, 100]
}

test "the largest flow can be throttled" {
  giant = job(:single, [pump([(0, 10_000), (10_000_000, 0)])], pipes(0, 0, 1))
  expect outcome(giant, [cap(9_999_999.999)]).0 == [9_999_999.999, 9_999_999.999]
}

test "the corrected answer is the model's, in whatever order the entries come" (
  situation: Situation,
  sketches: ExplanationSketches,
) {
  tried = situation.job()
  entries = sketches.map(sketch => sketch.explanation(situation.grain))
  wanted = model_corrected(tried, entries) else {
    expect solve(tried, entries) fails BeyondLimits { .. }
    return
  }

  answer = solve(tried, entries)
  expect answer.crossing?.flow == wanted.flow and answer.corrected_for == wanted.corrected_for
  expect solve(tried, entries.reversed()) == answer

  open = solver.solve(Job { ..tried, pipes: wanted.pipes }) else return
  held = answer.crossing else panic("the model has an answer")
  expect held.head == open.head and held.duties.size == open.duties.size
  for i, duty in held.duties {
    share = open.duties[i].flow.mul_div(held.flow.units, max(open.flow.units, 1), :down)
    expect duty.flow == share and duty.head == open.duties[i].head
  }
}
