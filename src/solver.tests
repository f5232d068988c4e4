import ./helpers { Sketch, job, pipes, pump, strong_pump, weak_pump, whole_units }
import ./jobs { Arrangement, Lift, Meters }

// A crossing's flow and head, and then each pump's, if the heads are all whole micrometers.
fn readings(found: Crossing?) -> List<(Flow, Meters)>? {
  crossing = try found
  var all = List<(Flow, Meters)>()
  for duty in [Duty { flow: crossing.flow, head: crossing.head }] + crossing.duties {
    all.push((duty.flow, Meters.units(try whole_units(duty.head))))
  }

  all
}

test "one pump runs where the curves cross" {
  expect readings(in_series([strong_pump()], pipes(10, 10, 500))) == [(500, 20), (500, 20)]

  // 40 - 0.04 q = 10 + 10 (q / 100)^2 at 100 sqrt(3.04) - 20, which is 154.35595...
  expect in_series([strong_pump()], pipes(10, 10, 100))?.flow == 154.355
}

test "pumps in series reach a lift that neither could alone" {
  expect readings(in_series([strong_pump(), weak_pump()], pipes(48, 4, 100)))
    == [(100, 52), (100, 36), (100, 16)]
}

test "nothing flows if the lift is as much as the pumps can make" {
  expect in_series([strong_pump()], pipes(40, 0, 100))?.flow == 0
  expect readings(in_series([strong_pump(), weak_pump()], pipes(61, 4, 100)))
    == [(0, 61), (0, 40), (0, 20)]
}

test "a crossing may be at the end of a curve, but not beyond it" {
  short = pump([(0, 40), (500, 20)])
  expect in_series([short], pipes(10, 10, 500))?.flow == 500
  expect in_series([short], pipes(10, 9.999, 500)) is none
  expect in_series([strong_pump(), weak_pump()], pipes(10, 0, 100)) is none
}

test "pumps in parallel add their flows" {
  expect readings(solve(job(:parallel, [strong_pump(), weak_pump()], pipes(6, 4, 1000))))
    == [(1000, 10), (750, 10), (250, 10)]
}

test "a parallel pump that's overpowered gives nothing" {
  expect readings(in_parallel([weak_pump(), strong_pump()], pipes(20, 4, 400)))
    == [(400, 24), (0, 24), (400, 24)]
  expect readings(in_parallel([weak_pump(), strong_pump()], pipes(41, 4, 400)))
    == [(0, 41), (0, 41), (0, 41)]
}

test "pumps on a level stretch share what the others leave" {
  level = pump([(0, 20), (300, 20), (400, 0)])
  expect readings(in_parallel([level, strong_pump(), level], pipes(10, 10, 700)))
    == [(700, 20), (100, 20), (500, 20), (100, 20)]
}

test "a parallel pump may run at the end of its curve, but not beyond it" {
  short = pump([(0, 40), (100, 20)])
  expect in_parallel([short, strong_pump()], pipes(10, 10, 600))?.flow == 600
  expect in_parallel([short, strong_pump()], pipes(10, 9.999, 600)) is none
}

test "a crossing at a round flow is found, though no pump's share of it is round" {
  // At 30 m they give 33 1/3 and 66 2/3. Rounding either up would put it above its curve.
  pumps = [pump([(0, 40), (100, 10)]), pump([(0, 40), (200, 10)])]
  expect readings(in_parallel(pumps, pipes(20, 10, 100))) == [(100, 30), (33.333, 30), (66.666, 30)]

  // At 100 m3/h they make 26 2/3 m and 13 1/3 m.
  stacked = [pump([(0, 40), (300, 0)]), pump([(0, 20), (300, 0)])]
  expect in_series(stacked, pipes(30, 10, 100))?.flow == 100
}

test "many parallel pumps may cross exactly on one's last point" {
  pumps = List.filled(6, pump([(0, 40), (100, 10)])) + [pump([(0, 40), (100, 30)])]
  expect in_parallel(pumps, pipes(20, 10, 300))?.flow == 300
  expect in_parallel(pumps, pipes(20, 9.999999, 300)) is none
}

test "the total doesn't fall short as pumps are added" {
  count = each(3, 30, 3000)
  pumps = List.filled(count, pump([(0, 40), (100, 10)]))
  wanted = Flow(count / 3 * 100)
  expect in_parallel(pumps, pipes(20, 10, wanted))?.flow == wanted
}

test "a crossing that's less than a liter past the end of a curve has no answer" {
  short = pump([(0, 40), (500, 20)])
  expect solve(job(each(Arrangement.all), [short], pipes(10, 9.999999, 500))) is none
}

test "a micrometer of head isn't lost on a curve that's nearly level" {
  // The pump loses 0.000001 m by 1000 m3/h, so the two meet at 500 (sqrt(5) - 1), or 618.0339...
  level = pump([(0, 40), (1000, 39.999999)])
  tried = job(each(Arrangement.all), [level], pipes(39.999999, 0.000001, 1000))
  expect solve(tried)?.flow == 618.033
}

test "the largest numbers don't overflow" (arrangement: Arrangement) {
  giant = pump([(0, 10_000), (10_000_000, 0)])
  lift: Lift = each(-10_000, 0, 10_000)
  _ = solve(job(arrangement, [giant], pipes(lift, each(0, 10_000), each(0.001, 10_000_000))))
}

// What follows is a model in floats. It draws the pumps' combined curve through its corners, and
// solves a quadratic on the stretch that the pipes' curve crosses.
data Corner { flow: F64, head: F64 }

// The least and the most of `y` that a curve has at `x`, or none if it doesn't reach there.
fn span_at(line: [(F64, F64)], x: F64) -> (F64, F64)? {
  var found = List<F64>()
  for i in 1..line.size {
    (x0, y0) = line[i - 1]
    (x1, y1) = line[i]
    if x0 == x { found.push(y0) }
    if x1 == x { found.push(y1) }
    if min(x0, x1) < x < max(x0, x1) { found.push(y0 + (y1 - y0) * (x - x0) / (x1 - x0)) }
  }

  (try found.min_by(y => y), try found.max_by(y => y))
}

fn series_corners(pumps: [Pump]) -> List<Corner> {
  lines = pumps.map(one => one.curve.map(point => (F64(point.flow), F64(point.head))))
  var corners = List<Corner>()
  for flow in lines.flat_map(line => line.map(point => point.0)).sorted_by(flow => flow) {
    spans = lines.filter_map(line => span_at(line, flow))
    if spans.size == pumps.size {
      corners.push(Corner { flow, head: spans.sum(span => span.0) })
    }
  }

  corners
}

fn parallel_corners(pumps: [Pump]) -> List<Corner> {
  // Each curve is carried straight up from its first point, as a shut check valve does.
  lines = pumps.map(one => {
    one.curve.map(point => (F64(point.head), F64(point.flow))).reversed() + [(1e9, 0.0)]
  })

  var heads = lines.flat_map(line => line.map(point => point.0)).sorted_by(head => -head)
  heads.dedup()
  var corners = List<Corner>()
  for head in heads {
    spans = lines.filter_map(line => span_at(line, head))
    if spans.size < pumps.size { break }
    corners.push(Corner { flow: spans.sum(span => span.0), head })
    corners.push(Corner { flow: spans.sum(span => span.1), head })
  }

  corners
}

fn model_flow(tried: Job) -> F64? {
  corners = if tried.arrangement is :parallel {
    parallel_corners(tried.pumps)
  } else {
    series_corners(tried.pumps)
  }

  lift = F64(tried.pipes.lift)
  friction = F64(tried.pipes.loss) / F64(tried.pipes.at_flow).powi(2)
  spares = corners.map(corner => corner.head - lift - friction * corner.flow.powi(2))
  at = spares.find_where(spare => spare < -1e-9) else {
    return if spares[spares.size - 1] > 1e-9 { none } else { corners[corners.size - 1].flow }
  }

  if at == 0 or corners[at].flow == corners[at - 1].flow { return corners[at].flow }

  // This solves friction q^2 + slope q = surplus, in the form that works with no friction too.
  left = corners[at - 1]
  slope = (left.head - corners[at].head) / (corners[at].flow - left.flow)
  surplus = left.head + slope * left.flow - lift
  if surplus <= 0.0 { return 0.0 }
  2.0 * surplus / (slope + (slope * slope + 4.0 * friction * surplus).sqrt())
}

test "the solver agrees with the model to 5 liters an hour" (sketch: Sketch) {
  tried = sketch.job()
  found = solve(tried)
  modeled = model_flow(tried)
  expect (found is none) == (modeled is none)
  if found is some(crossing) and modeled is some(flow) {
    expect (F64(crossing.flow) - flow).abs() <= 0.005
  }
}
