import ./helpers { Sketch, job, pipes, pump, strong_pump, weak_pump }
import ./jobs { Arrangement, Lift }

fn duty(flow: Flow, head: Meters) -> Duty { Duty { flow, head } }

test "one pump runs where the curves cross" {
  expect in_series([strong_pump()], pipes(10, 10, 500))
    == Crossing { flow: 500, head: 20, duties: [duty(500, 20)] }

  // 40 - 0.04 q = 10 + 10 (q / 100)^2 at 100 sqrt(3.04) - 20, which is 154.35595...
  expect in_series([strong_pump()], pipes(10, 10, 100))?.flow == 154.355
}

test "pumps in series reach a lift that neither could alone" {
  expect in_series([strong_pump(), weak_pump()], pipes(48, 4, 100))
    == Crossing { flow: 100, head: 52, duties: [duty(100, 36), duty(100, 16)] }
}

test "nothing flows if the lift is as much as the pumps can make" {
  expect in_series([strong_pump()], pipes(40, 0, 100))?.flow == 0
  expect in_series([strong_pump(), weak_pump()], pipes(61, 4, 100))
    == Crossing { flow: 0, head: 61, duties: [duty(0, 40), duty(0, 20)] }
}

test "a crossing may be at the end of a curve, but not beyond it" {
  short = pump([(0, 40), (500, 20)])
  expect in_series([short], pipes(10, 10, 500))?.flow == 500
  expect in_series([short], pipes(10, 9.999, 500)) is none
  expect in_series([strong_pump(), weak_pump()], pipes(10, 0, 100)) is none
}

test "pumps in parallel add their flows" {
  expect solve(job(:parallel, [strong_pump(), weak_pump()], pipes(6, 4, 1000)))
    == Crossing { flow: 1000, head: 10, duties: [duty(750, 10), duty(250, 10)] }
}

test "a parallel pump that's overpowered gives nothing" {
  expect in_parallel([weak_pump(), strong_pump()], pipes(20, 4, 400))
    == Crossing { flow: 400, head: 24, duties: [duty(0, 24), duty(400, 24)] }
  expect in_parallel([weak_pump(), strong_pump()], pipes(41, 4, 400))
    == Crossing { flow: 0, head: 41, duties: [duty(0, 41), duty(0, 41)] }
}

test "pumps on a level stretch share what the others leave" {
  level = pump([(0, 20), (300, 20), (400, 0)])
  expect in_parallel([level, strong_pump(), level], pipes(10, 10, 700))
    == Crossing { flow: 700, head: 20, duties: [duty(100, 20), duty(500, 20), duty(100, 20)] }
}

test "a parallel pump may run at the end of its curve, but not beyond it" {
  short = pump([(0, 40), (100, 20)])
  expect in_parallel([short, strong_pump()], pipes(10, 10, 600))?.flow == 600
  expect in_parallel([short, strong_pump()], pipes(10, 9.999, 600)) is none
}

test "the largest numbers don't overflow" (arrangement: Arrangement) {
  giant = pump([(0, 10_000), (10_000_000, 0)])
  lift: Lift = each(-10_000, 0, 10_000)
  _ = solve(job(arrangement, [giant], pipes(lift, each(0, 10_000), each(0.001, 10_000_000))))
}

// What follows is a model in floats. It draws the pumps' combined curve through its corners, and
// solves a quadratic on the stretch that the pipes' curve crosses.
data Corner { flow: F64, head: F64 }

// The least and the most of `y` that a curve has at `x`, or none if it doesn't reach there.
fn span_at(line: [(F64, F64)], x: F64) -> (F64, F64)? {
  var found = List<F64>()
  for i in 1..line.size {
    (x0, y0) = line[i - 1]
    (x1, y1) = line[i]
    if x0 == x { found.push(y0) }
    if x1 == x { found.push(y1) }
    if min(x0, x1) < x < max(x0, x1) { found.push(y0 + (y1 - y0) * (x - x0) / (x1 - x0)) }
  }

  (try found.min_by(y => y), try found.max_by(y => y))
}

fn series_corners(pumps: [Pump]) -> List<Corner> {
  lines = pumps.map(one => one.curve.map(point => (F64(point.flow), F64(point.head))))
  var corners = List<Corner>()
  for flow in lines.flat_map(line => line.map(point => point.0)).sorted_by(flow => flow) {
    spans = lines.filter_map(line => span_at(line, flow))
    if spans.size == pumps.size {
      corners.push(Corner { flow, head: spans.sum(span => span.0) })
    }
  }

  corners
}

fn parallel_corners(pumps: [Pump]) -> List<Corner> {
  // Each curve is carried straight up from its first point, as a shut check valve does.
  lines = pumps.map(one => {
    one.curve.map(point => (F64(point.head), F64(point.flow))).reversed() + [(1e9, 0.0)]
  })

  var heads = lines.flat_map(line => line.map(point => point.0)).sorted_by(head => -head)
  heads.dedup()
  var corners = List<Corner>()
  for head in heads {
    spans = lines.filter_map(line => span_at(line, head))
    if spans.size < pumps.size { break }
    corners.push(Corner { flow: spans.sum(span => span.0), head })
    corners.push(Corner { flow: spans.sum(span => span.1), head })
  }

  corners
}

fn model_flow(tried: Job) -> F64? {
  corners = if tried.arrangement is :parallel {
    parallel_corners(tried.pumps)
  } else {
    series_corners(tried.pumps)
  }

  lift = F64(tried.pipes.lift)
  friction = F64(tried.pipes.loss) / F64(tried.pipes.at_flow).powi(2)
  spares = corners.map(corner => corner.head - lift - friction * corner.flow.powi(2))
  at = spares.find_where(spare => spare < -1e-9) else {
    return if spares[spares.size - 1] > 1e-9 { none } else { corners[corners.size - 1].flow }
  }

  if at == 0 or corners[at].flow == corners[at - 1].flow { return corners[at].flow }

  // This solves friction q^2 + slope q = surplus, in the form that works with no friction too.
  left = corners[at - 1]
  slope = (left.head - corners[at].head) / (corners[at].flow - left.flow)
  surplus = left.head + slope * left.flow - lift
  if surplus <= 0.0 { return 0.0 }
  2.0 * surplus / (slope + (slope * slope + 4.0 * friction * surplus).sqrt())
}

test "the solver agrees with the model to 5 liters an hour" (sketch: Sketch) {
  tried = sketch.job()
  found = solve(tried)
  modeled = model_flow(tried)
  expect (found is none) == (modeled is none)
  if found is some(crossing) and modeled is some(flow) {
    expect (F64(crossing.flow) - flow).abs() <= 0.005
  }
}
