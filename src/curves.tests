import ./testing/builders { pipes, pump, whole_units }

const meter = 1_000_000
const cubic_meter = 1000

// It's level at first, and its datasheet stops at 10 m.
fn sample() -> Curve { pump([(0, 40), (100, 40), (200, 30), (260, 10)]).curve }

fn sample_head(flow: Flow) -> Int? { whole_units(head_at(sample(), flow)) }
fn sample_flow(head: Int) -> Int? { whole_units(flow_against(sample(), Fraction(head))) }

test "a head is read off the line between two points" {
  expect sample_head(0) == 40 * meter and sample_head(100) == 40 * meter
  expect sample_head(150) == 35 * meter
  expect head_at(sample(), 201) == Fraction(29_666_666, 40_000, 60_000)
  expect sample_head(260) == 10 * meter
}

test "a flow is read off the line between two points" {
  expect sample_flow(35 * meter) == 150 * cubic_meter
  expect sample_flow(30 * meter) == 200 * cubic_meter
  expect flow_against(sample(), Fraction(30 * meter - 1))
    == Fraction(200 * cubic_meter, 60 * cubic_meter, 20 * meter)
}

test "a pump gives nothing against more head than it can make" {
  expect sample_flow(40 * meter) == 100 * cubic_meter
  expect sample_flow(40 * meter + 1) == 0
  expect flow_against(sample(), Fraction(40 * meter, 1, max_head_bottom)) == Fraction(0)
}

test "a curve isn't carried past its last point" {
  expect sample_flow(each(5 * meter, -meter)) == 260 * cubic_meter
}

test "friction grows with the square of the flow" {
  expect whole_units(needed_head(pipes(10, 4, 100), 0)) == 10 * meter
  expect whole_units(needed_head(pipes(10, 4, 100), 200)) == 26 * meter
  expect needed_head(pipes(-10, 4, 100), 0.001) == Fraction(-10 * meter, 4 * meter, 10_000_000_000)
}

test "the largest numbers don't overflow" {
  giant = pump([(0, 10_000), (10_000_000, 0)]).curve
  expect whole_units(head_at(giant, 0)) == 10_000 * meter
  expect whole_units(flow_against(giant, Fraction(0))) == 10_000_000 * cubic_meter
  expect whole_units(flow_against(giant, Fraction(1))) == 10_000_000 * cubic_meter - 1
  expect flow_against(giant, needed_head(pipes(10_000, 10_000, 0.001), 10_000_000)) == Fraction(0)
  expect flow_against(giant, needed_head(pipes(0, 10_000, 10_000_000), 0.001)).whole
    == 10_000_000 * cubic_meter - 1
}
