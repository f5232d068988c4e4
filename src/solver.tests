import ./jobs { Arrangement, Lift, Meters }
import ./testing/builders { job, pipes, pump, whole_units }
import ./testing/samples { strong_pump, weak_pump }
import ./testing/sketches { Grain, Sketch }
import ./testing/solver_model { model_flow }

fn series(pumps: List<Pump>, fed: Pipes) -> Crossing? { solve(job(:series, pumps, fed)) }
fn parallel(pumps: List<Pump>, fed: Pipes) -> Crossing? { solve(job(:parallel, pumps, fed)) }

// A crossing's flow and head, and then each pump's, if the heads are all whole micrometers.
fn readings(found: Crossing?) -> List<(Flow, Meters)>? {
  crossing = try found
  var all = List<(Flow, Meters)>()
  for duty in [Duty { flow: crossing.flow, head: crossing.head }] + crossing.duties {
    all.push((duty.flow, Meters.units(try whole_units(duty.head))))
  }

  all
}

fn own_flows(pumps: List<Pump>, fed: Pipes) -> List<Flow>? {
  (try parallel(pumps, fed)).duties.map(duty => duty.flow)
}

test "one pump runs where the curves cross" {
  expect readings(series([strong_pump()], pipes(10, 10, 500))) == [(500, 20), (500, 20)]

  // 40 - 0.04 q = 10 + 10 (q / 100)^2 at 100 sqrt(3.04) - 20, which is 154.35595...
  expect series([strong_pump()], pipes(10, 10, 100))?.flow == 154.355
}

test "pumps in series reach a lift that neither could alone" {
  expect readings(series([strong_pump(), weak_pump()], pipes(48, 4, 100)))
    == [(100, 52), (100, 36), (100, 16)]
}

test "nothing flows if the lift is as much as the pumps can make" {
  expect series([strong_pump()], pipes(40, 0, 100))?.flow == 0
  expect readings(series([strong_pump(), weak_pump()], pipes(61, 4, 100)))
    == [(0, 61), (0, 40), (0, 20)]
}

test "a crossing may be at the end of a curve, but not beyond it" {
  short = pump([(0, 40), (500, 20)])
  expect series([short], pipes(10, 10, 500))?.flow == 500
  expect series([short], pipes(10, 9.999, 500)) is none
  expect series([strong_pump(), weak_pump()], pipes(10, 0, 100)) is none
}

test "pumps in parallel add their flows" {
  expect readings(solve(job(:parallel, [strong_pump(), weak_pump()], pipes(6, 4, 1000))))
    == [(1000, 10), (750, 10), (250, 10)]
}

test "a parallel pump that's overpowered gives nothing" {
  expect readings(parallel([weak_pump(), strong_pump()], pipes(20, 4, 400)))
    == [(400, 24), (0, 24), (400, 24)]
  expect readings(parallel([weak_pump(), strong_pump()], pipes(41, 4, 400)))
    == [(0, 41), (0, 41), (0, 41)]
}

test "pumps on a level stretch share what the others leave" {
  level = pump([(0, 20), (300, 20), (400, 0)])
  expect readings(parallel([level, strong_pump(), level], pipes(10, 10, 700)))
    == [(700, 20), (100, 20), (500, 20), (100, 20)]
}

test "a pump is overpowered by the head at the crossing, though the flow is rounded down" {
  // They cross at 10.54 liters and 40 m. At 10 liters, the pipes would need only 37 m.
  dosing = [pump([(0, 40), (0.02, 40), (0.03, 0)]), pump([(0, 38), (0.02, 38), (0.03, 0)])]
  expect own_flows(dosing, pipes(10, 27, 0.01)) == [0.01, 0]

  mains = [pump([(0, 40), (100, 40), (200, 0)]), pump([(0, 39.999), (100, 39.999), (200, 0)])]
  expect own_flows(mains, pipes(0, 39.997, 20)) == [20, 0]

  // They cross 0.8 micrometers above what the second pump can make.
  close = [pump([(0, 40.000001), (100, 40), (200, 0)]), mains[0]]
  expect own_flows(close, pipes(0, 39.997, 20)) == [20, 0]
}

test "an overpowered pump doesn't make up a liter that the others lost to rounding" {
  // They cross at 29.99 m, where the first two give 33.4 and 66.7 liters.
  overpowered = pump([(0, 29.98), (1, 29.98), (2, 0)])
  pumps = [pump([(0, 40), (0.1, 10)]), pump([(0, 40), (0.2, 10)]), overpowered]
  expect own_flows(pumps, pipes(20, 9.97, 0.1)) == [0.033, 0.066, 0]
}

test "level stretches share by their widths, whatever comes after them" {
  pumps = [pump([(0, 40), (100, 40), (1100, 39.999)]), pump([(0, 40), (300, 40), (400, 0)])]
  expect own_flows(pumps, pipes(0, 39.997, 20)) == [5, 15]
}

test "a parallel pump may run at the end of its curve, but not beyond it" {
  short = pump([(0, 40), (100, 20)])
  expect parallel([short, strong_pump()], pipes(10, 10, 600))?.flow == 600
  expect parallel([short, strong_pump()], pipes(10, 9.999, 600)) is none
}

test "a crossing at a round flow is found, though no pump's share of it is round" {
  // At 30 m they give 33 1/3 and 66 2/3. Rounding either up would put it above its curve.
  pumps = [pump([(0, 40), (100, 10)]), pump([(0, 40), (200, 10)])]
  expect readings(parallel(pumps, pipes(20, 10, 100))) == [(100, 30), (33.333, 30), (66.666, 30)]

  // At 100 m3/h they make 26 2/3 m and 13 1/3 m.
  stacked = [pump([(0, 40), (300, 0)]), pump([(0, 20), (300, 0)])]
  expect series(stacked, pipes(30, 10, 100))?.flow == 100
}

test "many parallel pumps may cross exactly on one's last point" {
  pumps = List.filled(6, pump([(0, 40), (100, 10)])) + [pump([(0, 40), (100, 30)])]
  expect parallel(pumps, pipes(20, 10, 300))?.flow == 300
  expect parallel(pumps, pipes(20, 9.999999, 300)) is none
}

test "the total doesn't fall short as pumps are added" {
  count = each(3, 30, 3000)
  pumps = List.filled(count, pump([(0, 40), (100, 10)]))
  wanted = Flow(count / 3 * 100)
  expect parallel(pumps, pipes(20, 10, wanted))?.flow == wanted
}

test "a crossing that's less than a liter past the end of a curve has no answer" {
  short = pump([(0, 40), (500, 20)])
  expect solve(job(each(Arrangement.all), [short], pipes(10, 9.999999, 500))) is none
}

test "a micrometer of head isn't lost on a curve that's nearly level" {
  // The pump loses 0.000001 m by 1000 m3/h, so the two meet at 500 (sqrt(5) - 1), or 618.0339...
  level = pump([(0, 40), (1000, 39.999999)])
  tried = job(each(Arrangement.all), [level], pipes(39.999999, 0.000001, 1000))
  expect solve(tried)?.flow == 618.033
}

test "the largest numbers don't overflow" (arrangement: Arrangement) {
  giant = pump([(0, 10_000), (10_000_000, 0)])
  lift: Lift = each(-10_000, 0, 10_000)
  _ = solve(job(arrangement, [giant], pipes(lift, each(0, 10_000), each(0.001, 10_000_000))))
}

test "the solver gives exactly the model's flow" (sketch: Sketch, grain: Grain) {
  tried = sketch.job(grain)
  expect solve(tried)?.flow == model_flow(tried)
}

// Generated pipes seldom put the crossing right on a point, or a micrometer to either side of it.
test "the solver gives the model's flow for pipes that pass by a corner" (
  sketch: Sketch,
  grain: Grain,
) {
  var tried = sketch.job(grain)
  for beside in solver_model.pipes_by_corners(tried) {
    tried.pipes = beside
    expect solve(tried)?.flow == model_flow(tried)
  }
}

// Rounding each pump's flow, and then making them add up, can move a liter for each pump.
test "parallel pumps get the model's shares, and nothing if they're overpowered" (
  sketch: Sketch,
  grain: Grain,
) {
  var tried = Sketch { ..sketch, arrangement: :parallel }.job(grain)

  // In these pipes, a liter makes a great difference to the head.
  narrow = Pipes { ..tried.pipes, at_flow: Flow.units(sketch.at_flow + 1) }
  for fed in [tried.pipes, narrow] + solver_model.pipes_by_corners(tried) {
    tried.pipes = fed
    wanted = solver_model.model_shares(tried) else continue
    found = own_flows(tried.pumps, fed) else panic("the model has an answer")
    for i, share in wanted {
      expect share.is_running or found[i] == 0
      expect (found[i].units - share.liters).abs() <= wanted.size
    }
  }
}
