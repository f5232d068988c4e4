import ./helpers { pipes, pump }

const meter: Micrometers = 1_000_000

// It's level at first, and its datasheet stops at 10 m.
fn sample() -> Curve { pump([(0, 40), (100, 40), (200, 30), (260, 10)]).curve }

test "a head is read off the line between two points, and rounded down" {
  expect head_at(sample(), 0) == 40 and head_at(sample(), 100) == 40
  expect head_at(sample(), 150) == 35
  expect head_at(sample(), 201) == 29.666666
  expect head_at(sample(), 260) == 10
}

test "a flow is read off the line between two points, and rounded down" {
  expect flow_against(sample(), 35 * meter) == 150
  expect flow_against(sample(), 30 * meter) == 200
  expect flow_against(sample(), 30 * meter - 1) == 200
}

test "a pump gives nothing against more head than it can make" {
  expect flow_against(sample(), 40 * meter) == 100
  expect flow_against(sample(), 40 * meter + 1) == 0
}

test "a curve isn't carried past its last point" {
  expect flow_against(sample(), 5 * meter) == 260 and flow_against(sample(), -meter) == 260
}

test "friction grows with the square of the flow, and is rounded up" {
  expect needed_head(pipes(10, 4, 100), 0) == 10 * meter
  expect needed_head(pipes(10, 4, 100), 200) == 26 * meter
  expect needed_head(pipes(-10, 4, 100), 0.001) == -10 * meter + 1
}

test "the largest numbers don't overflow" {
  giant = pump([(0, 10_000), (10_000_000, 0)]).curve
  expect head_at(giant, 0) == 10_000 and flow_against(giant, 0) == 10_000_000
  expect flow_against(giant, 1) == 9_999_999.999
  expect flow_against(giant, needed_head(pipes(10_000, 10_000, 0.001), 10_000_000)) == 0
}
