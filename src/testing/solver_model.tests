// A model of the new solver, which shares no code with it. It draws the pumps' combined curve
// through its corners, and solves a quadratic on the stretch that the pipes' curve crosses. Its
// arithmetic is exact, in liters per hour and micrometers.
import big { Integer }
import ../exceptions { Exception }
import ../explanations { Explanation }
import ../jobs { Flow, Head, Job, Lift, Pipes, Pump }

// A fraction in lowest terms, whose bottom is positive.
data Number { top: Integer, bottom: Integer }

fn number(whole: Int) -> Number {
  Number { top: Integer.from_int(whole), bottom: Integer.from_int(1) }
}

fn floor_div(top: Integer, bottom: Integer) -> Integer {
  (top.div_rem_floor(bottom) else panic("the model never divides by zero")).quotient
}

fn reduced(top: Integer, bottom: Integer) -> Number {
  common = top.magnitude.gcd(bottom.magnitude).to_integer().mul_int(bottom.sign())
  Number { top: floor_div(top, common), bottom: floor_div(bottom, common) }
}

fn Number.plus(self, other: Number) -> Number {
  reduced(@top.mul(other.bottom).add(other.top.mul(@bottom)), @bottom.mul(other.bottom))
}

fn Number.minus(self, other: Number) -> Number { @plus(Number { ..other, top: other.top.neg() }) }

fn Number.times(self, other: Number) -> Number {
  reduced(@top.mul(other.top), @bottom.mul(other.bottom))
}

fn Number.over(self, other: Number) -> Number {
  reduced(@top.mul(other.bottom), @bottom.mul(other.top))
}

fn Number.floor(self) -> Int {
  floor_div(@top, @bottom).to_int() else panic("it's a flow or a head")
}

data Corner { flow: Number, head: Number }

// The first and the last `y` that a line has at `x`, or none if it doesn't reach there.
fn span_at(line: [(Int, Int)], x: Int) -> (Number, Number)? {
  var found = List<Number>()
  for i in 1..line.size {
    (x0, y0) = line[i - 1]
    (x1, y1) = line[i]
    if x0 == x { found.push(number(y0)) }
    if x1 == x { found.push(number(y1)) }
    if min(x0, x1) < x < max(x0, x1) {
      found.push(number(y0).plus(number(y1 - y0).times(number(x - x0)).over(number(x1 - x0))))
    }
  }

  (try found.first(), try found.last())
}

// Adds up the lines' first and last `y` at each of their points' `x`, wherever they all reach.
fn added_up(lines: [List<(Int, Int)>]) -> List<(Int, Number, Number)> {
  var xs = lines.flat_map(line => line.map(point => point.0)).sorted()
  xs.dedup()
  xs.filter_map(x => {
    var first = number(0), last = number(0)
    for line in lines {
      span = try span_at(line, x)
      first = first.plus(span.0)
      last = last.plus(span.1)
    }

    some((x, first, last))
  })
}

fn series_corners(pumps: [Pump]) -> List<Corner> {
  lines = pumps.map(one => one.curve.map(point => (point.flow.units, point.head.units)))
  added_up(lines).map(((flow, head, _)) => Corner { flow: number(flow), head })
}

// A curve's heads and flows, carried straight up from its first point, as a shut check valve does.
fn with_check_valve(one: Pump) -> List<(Int, Int)> {
  [(1_000_000_000_000, 0)] + one.curve.map(point => (point.head.units, point.flow.units))
}

fn parallel_corners(pumps: [Pump]) -> List<Corner> {
  lines = pumps.map(with_check_valve)
  added_up(lines).reversed().flat_map(((head, least, most)) => {
    [Corner { flow: least, head: number(head) }, Corner { flow: most, head: number(head) }]
  })
}

fn corners_of(tried: Job) -> List<Corner> {
  if tried.arrangement is :parallel {
    parallel_corners(tried.pumps)
  } else {
    series_corners(tried.pumps)
  }
}

// Solves a q^2 + b q = c, and rounds down. None of them is negative, and a or b is positive.
fn root(a: Number, b: Number, c: Number) -> Int {
  if a.top.is_zero() { return c.over(b).floor() }

  whole_a = a.top.mul(b.bottom).mul(c.bottom)
  whole_b = b.top.mul(a.bottom).mul(c.bottom)
  whole_c = c.top.mul(a.bottom).mul(b.bottom)
  radical = whole_b.pow(2).add(whole_a.mul(whole_c).mul_int(4)).magnitude.sqrt().to_integer()
  reduced(radical.sub(whole_b), whole_a.mul_int(2)).floor()
}

fn friction(pipes: Pipes) -> Number {
  at_flow = number(pipes.at_flow.units)
  number(pipes.loss.units).over(at_flow.times(at_flow))
}

// For each corner, 1 if it's above the pipes' curve, 0 if it's on it, and -1 if it's below.
fn spares_at(corners: [Corner], pipes: Pipes) -> List<Int> {
  corners.map(corner => {
    lost = friction(pipes).times(corner.flow).times(corner.flow)
    corner.head.minus(number(pipes.lift.units)).minus(lost).top.sign()
  })
}

pub fn model_flow(tried: Job) -> Flow? {
  corners = corners_of(tried)
  spares = spares_at(corners, tried.pipes)
  end = corners.size - 1
  at = spares.find(-1) else {
    return if spares[end] > 0 { none } else { Flow.units(corners[end].flow.floor()) }
  }

  if at == 0 or corners[at].flow == corners[at - 1].flow {
    return Flow.units(corners[at].flow.floor())
  }

  left = corners[at - 1]
  slope = left.head.minus(corners[at].head).over(corners[at].flow.minus(left.flow))
  lift = number(tried.pipes.lift.units)
  Flow.units(root(friction(tried.pipes), slope, left.head.plus(slope.times(left.flow)).minus(lift)))
}

// A parallel pump's part of the flow, rounded down, and whether it gives any at the exact crossing.
pub data Share { liters: Int, is_running: Bool }

// Between two corners, every pump covers the same fraction of the way from one to the other.
pub fn model_shares(tried: Job) -> List<Share>? {
  flow = number((try model_flow(tried)).units)
  corners = parallel_corners(tried.pumps)
  at = spares_at(corners, tried.pipes).find(-1) else corners.size
  left = corners[at - 1]
  right = corners[min(at, corners.size - 1)]
  width = right.flow.minus(left.flow)
  beyond = flow.minus(left.flow)
  covered = if beyond.top.sign() > 0 { beyond.over(width) } else { number(0) }
  tried.pumps.map(one => {
    from = own_flow(one, corners, at - 1)
    to = own_flow(one, corners, min(at, corners.size - 1))
    Share {
      liters: from.plus(to.minus(from).times(covered)).floor(),
      is_running: not to.top.is_zero(),
    }
  })
}

// Parallel corners come in pairs, which have the least and the most flow at one head.
fn own_flow(one: Pump, corners: [Corner], at: Int) -> Number {
  (least, most) = span_at(with_check_valve(one), corners[at].head.floor())
    else panic("every curve reaches a corner")
  if at % 2 == 0 { least } else { most }
}

// Pipes with this job's friction loss, whose curves pass through the last two corners of its
// combined curve, as nearly as they can, and a micrometer above and below them.
pub fn pipes_by_corners(tried: Job) -> List<Pipes> {
  loss: Head = tried.pipes.loss
  corners_of(tried).last_items(2).flat_map(corner => {
    [-1, 0, 1].filter_map(offset => {
      lift = try Lift.of(jobs.Meters.units(corner.head.floor() - loss.units + offset))
      some(Pipes { lift, loss, at_flow: Flow.units(max(corner.flow.floor(), 1)) })
    })
  })
}

// The rest is a model of the corrections, which takes their five steps in turn.
pub data Corrected { pipes: Pipes, flow: Flow?, corrected_for: List<Exception> }

fn is_about(entry: Explanation, tried: Job) -> Bool {
  when = entry.when
  (when.site else tried.site) == tried.site
    and (when.fluid else tried.fluid) == tried.fluid
    and (when.model is none or tried.pumps.any(one => when.model == one.model))
    and tried.pipes.age_years > (when.older_than.map(years => Int(years)) else -1)
    and tried.celsius.units < (when.celsius_below?.units else 99_999)
    and tried.celsius.units >= (when.celsius_from?.units else -99_999)
}

fn Number.plus_percent(self, hundredths: Int) -> Number {
  @plus(@times(number(hundredths)).over(number(10_000)))
}

// Returns none if the corrected lift or loss is beyond a job's limits.
pub fn model_corrected(tried: Job, entries: [Explanation]) -> Corrected? {
  var lift = tried.pipes.lift.units, loss = number(tried.pipes.loss.units), left = number(1)
  var applied = List<Exception>()
  for entry in entries.filter(one => is_about(one, tried)) {
    years = tried.pipes.age_years - (entry.when.older_than else 0)
    if entry.add_lift is some(meters) {
      lift += meters.units
    } else if entry.add_loss is some(percent) {
      loss = loss.plus_percent(percent.units)
    } else if entry.add_loss_per_year is some(percent) {
      loss = loss.plus_percent(percent.units * years)
    } else if entry.cut_flow is some(percent) {
      left = left.plus_percent(-percent.units)
    } else {
      continue
    }

    applied.push(entry.exception)
  }

  limit = 10_000_000_000
  if lift.abs() > limit or loss.minus(number(limit)).top.sign() > 0 { return none }

  rounded_up = -number(0).minus(loss).floor()
  pipes = Pipes { ..tried.pipes, lift: Lift.units(lift), loss: Head.units(rounded_up) }
  var answers = List<Flow>()
  if model_flow(Job { ..tried, pipes }) is some(crossing) {
    answers.push(Flow.units(left.times(number(crossing.units)).floor()))
    for entry in entries.filter(one => is_about(one, tried)) {
      if entry.max_flow is some(cap) and answers[0] > cap {
        answers.push(cap)
        applied.push(entry.exception)
      }
    }
  }

  Corrected {
    pipes,
    flow: answers.min(),
    corrected_for: Exception.all.filter(one => applied.has(one)),
  }
}
