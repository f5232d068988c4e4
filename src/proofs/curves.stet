part of curves

// A Curve's type orders each point and the next. This extends that to any two points.
proof fn keeps_falling(curve: Curve) {
  claim every i in 0..curve.size {
    every j in i + 1..curve.size {
      curve[i].flow < curve[j].flow and curve[i].head >= curve[j].head
    }
  }
}

spec fn is_stretch(left: Point, right: Point) -> Bool {
  left.flow < right.flow and left.head >= right.head
}

proof fn line_head_falls(left: Point, right: Point, less: Int, more: Int) {
  require is_stretch(left, right), left.flow.units <= less <= more <= right.flow.units
  claim at_most(head_between(left, right, more), head_between(left, right, less))
  claim at_most(head_between(left, right, less), ratio(left.head.units))
  claim at_most(ratio(right.head.units), head_between(left, right, more))
}

spec fn is_passed(left: Point, right: Point, head: Ratio) -> Bool {
  is_stretch(left, right)
    and at_most(head, ratio(left.head.units))
    and not at_most(head, ratio(right.head.units))
}

proof fn line_flow_is_between(left: Point, right: Point, head: Ratio) {
  require is_passed(left, right, head)
  claim left.head > right.head
  claim at_most(ratio(left.flow.units), flow_between(left, right, head))
  claim not at_most(ratio(right.flow.units), flow_between(left, right, head))
}

proof fn line_flow_falls(left: Point, right: Point, low: Ratio, high: Ratio) {
  require is_stretch(left, right), left.head > right.head, at_most(low, high)
  claim at_most(flow_between(left, right, high), flow_between(left, right, low))
}

// The index of the point that ends the stretch that this flow is on.
spec fn stretch_at(curve: Curve, flow: Int) -> Int {
  claim 1 <= result < curve.size
  claim pump_head(curve, flow) == head_between(curve[result - 1], curve[result], flow)
  claim if 0 <= flow <= curve[curve.size - 1].flow.units {
    curve[result - 1].flow.units <= flow <= curve[result].flow.units
      and (result == 1 or curve[result - 1].flow.units < flow)
  }

  max(curve.find_where(point => point.flow.units >= flow) else 1, 1)
}

// The number of points that have at least this head.
spec fn points_above(curve: Curve, head: Ratio) -> Int {
  claim 0 <= result <= curve.size
  claim every i in 0..result { at_most(head, ratio(curve[i].head.units)) }
  claim result == curve.size or not at_most(head, ratio(curve[result].head.units))
  claim pump_flow(curve, head)
    == if result == 0 {
      ratio(0)
    } else if result == curve.size {
      ratio(curve[result - 1].flow.units)
    } else {
      flow_between(curve[result - 1], curve[result], head)
    }

  curve.find_where(point => not at_most(head, ratio(point.head.units))) else curve.size
}

pub proof fn pump_head_falls(curve: Curve, less: Int, more: Int) {
  require 0 <= less <= more <= curve[curve.size - 1].flow.units
  claim at_most(pump_head(curve, more), pump_head(curve, less))

  keeps_falling(curve)
  i = stretch_at(curve, less)
  j = stretch_at(curve, more)
  if i == j {
    line_head_falls(curve[i - 1], curve[i], less, more)
  } else {
    line_head_falls(curve[i - 1], curve[i], less, less)
    in_order(pump_head(curve, more), ratio(curve[j - 1].head.units), ratio(curve[i].head.units))
  }
}

proof fn pump_flow_is_between(curve: Curve, head: Ratio) {
  spec at = points_above(curve, head)
  claim at_most(ratio(curve[max(at - 1, 0)].flow.units), pump_flow(curve, head))
  claim at_most(pump_flow(curve, head), ratio(curve[min(at, curve.size - 1)].flow.units))

  if 0 < at < curve.size { line_flow_is_between(curve[at - 1], curve[at], head) }
}

pub proof fn pump_flow_is_on_curve(curve: Curve, head: Ratio) {
  claim at_most(ratio(0), pump_flow(curve, head))
  claim at_most(pump_flow(curve, head), ratio(curve[curve.size - 1].flow.units))

  keeps_falling(curve)
  pump_flow_is_between(curve, head)
}

pub proof fn pump_flow_falls(curve: Curve, low: Ratio, high: Ratio) {
  require at_most(low, high)
  claim at_most(pump_flow(curve, high), pump_flow(curve, low))

  keeps_falling(curve)
  i = points_above(curve, high)
  j = points_above(curve, low)
  if i < j {
    pump_flow_is_between(curve, high)
    pump_flow_is_between(curve, low)
    in_order(pump_flow(curve, high), ratio(curve[i].flow.units), ratio(curve[j - 1].flow.units))
  } else if 0 < i < curve.size {
    line_flow_falls(curve[i - 1], curve[i], low, high)
  }
}

// A pump gives at least its first flow against that head or less, and no more against any other.
pub proof fn first_flow_is_between(curve: Curve, head: Int, other: Ratio) {
  spec first = first_flow(curve, head)
  claim if at_most(other, ratio(head)) {
    at_most(first, pump_flow(curve, other))
  } else {
    at_most(pump_flow(curve, other), first)
  }

  keeps_falling(curve)
  i = curve.find_where(point => point.head.units <= head) else curve.size
  j = points_above(curve, other)
  start = ratio(curve[max(i - 1, 0)].flow.units)
  end = ratio(curve[min(i, curve.size - 1)].flow.units)
  prove at_most(start, first) and at_most(first, end)
  prove if at_most(other, ratio(head)) { i <= j } else { j <= i }
  pump_flow_is_between(curve, other)

  // Either a point of the curve is between the two flows, or they're on the same stretch.
  if i < j {
    in_order(end, ratio(curve[j - 1].flow.units), pump_flow(curve, other))
    in_order(first, end, pump_flow(curve, other))
  } else if j < i {
    in_order(pump_flow(curve, other), ratio(curve[j].flow.units), start)
    in_order(pump_flow(curve, other), start, first)
  } else if 0 < i < curve.size {
    if at_most(other, ratio(head)) {
      line_flow_falls(curve[i - 1], curve[i], other, ratio(head))
    } else {
      line_flow_falls(curve[i - 1], curve[i], ratio(head), other)
    }
  }
}

pub proof fn pipes_head_rises(pipes: Pipes, less: Ratio, more: Ratio) {
  require less.top >= 0, at_most(less, more)
  claim at_most(pipes_head(pipes, less), pipes_head(pipes, more))

  a = less.top * more.bottom
  b = more.top * less.bottom
  prove a * a <= b * b
  mul_monotonic(a * a, b * b, pipes.loss.units * pipes.at_flow.units * pipes.at_flow.units)
}

// Where two stretches meet, they agree.
proof fn any_stretch_will_do(curve: Curve, at: Int, flow: Int, head: Ratio) {
  require 1 <= at < curve.size, curve[at - 1].flow.units <= flow <= curve[at].flow.units
  claim is_under_line(curve[at - 1], curve[at], flow, head) == at_most(head, pump_head(curve, flow))

  keeps_falling(curve)
  first = stretch_at(curve, flow)
  if first != at {
    prove first == at - 1 and flow == curve[first].flow.units
    corner = ratio(curve[first].head.units)
    line = head_between(curve[first], curve[at], flow)
    prove at_most(line, corner) and at_most(corner, line)
    prove at_most(pump_head(curve, flow), corner) and at_most(corner, pump_head(curve, flow))
    in_order(head, line, corner)
  }
}

// `pump_head` is the edge of what a pump can produce.
pub proof fn pump_head_is_most(curve: Curve, flow: Int, head: Ratio) {
  claim can_produce(curve, flow, head)
    == (0 <= flow <= curve[curve.size - 1].flow.units and at_most(head, pump_head(curve, flow)))

  keeps_falling(curve)
  prove every i in 1..curve.size {
    if is_under_line(curve[i - 1], curve[i], flow, head) { at_most(head, pump_head(curve, flow)) }
  } by {
    any_stretch_will_do(curve, i, flow, head)
  }
}

// So is `pump_flow`.
pub proof fn pump_flow_is_most(curve: Curve, flow: Int, head: Ratio) {
  require flow > 0
  claim can_produce(curve, flow, head) == at_most(ratio(flow), pump_flow(curve, head))

  keeps_falling(curve)
  pump_head_is_most(curve, flow, head)
  end = curve[curve.size - 1].flow.units
  most = pump_flow(curve, head)
  if flow > end {
    pump_flow_is_on_curve(curve, head)
  } else {
    i = stretch_at(curve, flow)
    j = points_above(curve, head)
    line_head_falls(curve[i - 1], curve[i], flow, flow)
    pump_flow_is_between(curve, head)
    if i > j {
      in_order(head, pump_head(curve, flow), ratio(curve[i - 1].head.units))
      in_order(head, ratio(curve[i - 1].head.units), ratio(curve[j].head.units))
      in_order(ratio(flow), most, ratio(curve[j].flow.units))
    } else if i == j {
      line_flow_is_between(curve[i - 1], curve[i], head)
    }
  }
}

pub proof fn shutoff_is_highest(curve: Curve, flow: Int, head: Ratio) {
  claim if can_produce(curve, flow, head) { at_most(head, ratio(curve[0].head.units)) }

  if flow > 0 { pump_flow_is_most(curve, flow, head) }
  in_order(head, head_between(curve[0], curve[1], 0), ratio(curve[0].head.units))
}

pub proof fn less_can_be_produced(curve: Curve, less: Int, more: Int, head: Ratio) {
  claim if 0 < less <= more and can_produce(curve, more, head) { can_produce(curve, less, head) }

  if 0 < less <= more {
    pump_flow_is_most(curve, less, head)
    pump_flow_is_most(curve, more, head)
  }
}
