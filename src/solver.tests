import ./helpers { pipes, pump, strong_pump, weak_pump }

fn duty(flow: Flow, head: Meters) -> Duty { Duty { flow, head } }

test "one pump runs where the curves cross" {
  expect in_series([strong_pump()], pipes(10, 10, 500))
    == Crossing { flow: 500, head: 20, duties: [duty(500, 20)] }

  // 40 - 0.04 q = 10 + 10 (q / 100)^2 at 100 sqrt(3.04) - 20, which is 154.35595...
  expect in_series([strong_pump()], pipes(10, 10, 100))?.flow == 154.355
}

test "pumps in series reach a lift that neither could alone" {
  expect in_series([strong_pump(), weak_pump()], pipes(48, 4, 100))
    == Crossing { flow: 100, head: 52, duties: [duty(100, 36), duty(100, 16)] }
}

test "nothing flows if the lift is as much as the pumps can make" {
  expect in_series([strong_pump()], pipes(40, 0, 100))?.flow == 0
  expect in_series([strong_pump(), weak_pump()], pipes(61, 4, 100))
    == Crossing { flow: 0, head: 61, duties: [duty(0, 40), duty(0, 20)] }
}

test "a crossing may be at the end of a curve, but not beyond it" {
  short = pump([(0, 40), (500, 20)])
  expect in_series([short], pipes(10, 10, 500))?.flow == 500
  expect in_series([short], pipes(10, 9.999, 500)) is none
  expect in_series([strong_pump(), weak_pump()], pipes(10, 0, 100)) is none
}
