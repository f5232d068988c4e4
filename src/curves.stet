// Reads values off a pump's curve and the pipes' curve. Nothing is rounded.
//
// Flows and heads are counts of their type's last place, which are liters per hour and micrometers.
import ./fractions { BigFraction, Fraction, Ratio, at_most, in_order, is_reading, ratio }
import ./jobs { CubicMetersPerHour, Curve, Flow, Head, Pipes, Point }

part proofs/curves

// The head on the straight line between two points.
spec fn head_between(left: Point, right: Point, flow: Int) -> Ratio {
  Ratio {
    top: left.head.units * (right.flow.units - flow) + right.head.units * (flow - left.flow.units),
    bottom: max(right.flow.units - left.flow.units, 1),
  }
}

// The flow on that line, if it isn't level.
spec fn flow_between(left: Point, right: Point, head: Ratio) -> Ratio {
  Ratio {
    top: left.flow.units * (head.top - right.head.units * head.bottom)
      + right.flow.units * (left.head.units * head.bottom - head.top),
    bottom: max(left.head.units - right.head.units, 1) * head.bottom,
  }
}

// Says whether a point is on or below a pump's curve.
pub spec fn can_produce(curve: Curve, flow: Int, head: Ratio) -> Bool {
  any i in 1..curve.size { is_under_line(curve[i - 1], curve[i], flow, head) }
}

spec fn is_under_line(left: Point, right: Point, flow: Int, head: Ratio) -> Bool {
  left.flow.units <= flow <= right.flow.units and at_most(head, head_between(left, right, flow))
}

// The head that a pump makes, at a flow that its curve covers.
pub spec fn pump_head(curve: Curve, flow: Int) -> Ratio {
  at = max(curve.find_where(point => point.flow.units >= flow) else 1, 1)
  head_between(curve[at - 1], curve[at], flow)
}

// The most flow that a pump gives against a head, as far as its curve goes. If it can't make that
// head at all, its check valve stays shut, and it gives none.
pub spec fn pump_flow(curve: Curve, head: Ratio) -> Ratio {
  at = curve.find_where(point => not at_most(head, ratio(point.head.units)))
    else return ratio(curve[curve.size - 1].flow.units)
  if at == 0 { ratio(0) } else { flow_between(curve[at - 1], curve[at], head) }
}

// The flow at which a pump first comes down to a head. It's `pump_flow`, unless the curve is level
// there.
pub spec fn first_flow(curve: Curve, head: Int) -> Ratio {
  at = curve.find_where(point => point.head.units <= head)
    else return ratio(curve[curve.size - 1].flow.units)
  if at == 0 { ratio(0) } else { flow_between(curve[at - 1], curve[at], ratio(head)) }
}

// The head that the pipes need, which is lift + loss * (flow / at_flow)^2.
pub spec fn pipes_head(pipes: Pipes, flow: Ratio) -> Ratio {
  scale = pipes.at_flow.units * pipes.at_flow.units * flow.bottom * flow.bottom
  Ratio { top: pipes.lift.units * scale + pipes.loss.units * flow.top * flow.top, bottom: scale }
}

pub fn last_point(curve: Curve) -> Point {
  // The solver's claims call this too, so they wouldn't notice a slip here.
  claim curve.has(result) and every point in curve { point.flow <= result.flow }

  curve[curve.size - 1]
}

pub fn head_at(curve: Curve, flow: Flow) -> Fraction {
  require flow <= last_point(curve).flow
  claim never panics
  claim result.value() == pump_head(curve, flow.units) and is_reading(result)

  var at = 1
  while curve[at].flow < flow { at += 1 }

  left = curve[at - 1]
  right = curve[at]
  gain = i128((left.head - right.head).units) * (right.flow - flow).units
  Fraction(right.head.units, gain, (right.flow - left.flow).units)
}

// The square of the largest flow, and so the largest bottom that `needed_head` returns.
pub const max_head_bottom: i128 = 100_000_000_000_000_000_000

pub fn flow_against(curve: Curve, head: Fraction) -> Fraction {
  require head.bottom <= max_head_bottom
  claim never panics
  claim result.value() == pump_flow(curve, head.value())
  claim 0 <= result.whole <= last_point(curve).flow.units

  proof pump_flow_is_on_curve(curve, head.value())
  ceiling = head.ceiling()
  at = curve.find_where(point => point.head.units < ceiling)
    else return Fraction(last_point(curve).flow.units)
  prove at == points_above(curve, head.value())
  if at == 0 { return Fraction(0) }

  // The head's whole part is divided first, since all of it at once could overflow.
  left = curve[at - 1]
  width = (curve[at].flow - left.flow).units
  drop = (left.head - curve[at].head).units

  // Without these steps, showing that the gain fits takes a long search.
  prove 0 <= left.head.units - head.whole <= drop
  prove 0 <= (left.head.units - head.whole) * width <= drop * width
  gain = Fraction(left.flow.units, (left.head.units - head.whole) * width, drop)
  prove 0 <= gain.whole <= curve[at].flow.units
  prove gain.whole * drop + gain.rest
    == left.flow.units * drop + (left.head.units - head.whole) * width
  prove gain.whole * (drop * head.bottom) + gain.rest * head.bottom - head.rest * width
    == flow_between(left, curve[at], head.value()).top
  flow = Fraction(Int(gain.whole), gain.rest * head.bottom - head.rest * width, drop * head.bottom)

  // Without these steps, the upper limit takes a long search.
  prove gain.rest * head.bottom < drop * head.bottom and head.rest * width >= 0
  prove flow.whole <= gain.whole <= curve[at].flow.units
  prove curve[at].flow <= last_point(curve).flow
  flow
}

pub fn first_flow_against(curve: Curve, head: Head) -> Fraction {
  claim never panics
  claim result.value() == first_flow(curve, head.units) and is_reading(result)

  at = curve.find_where(point => point.head.units <= head.units)
    else return Fraction(last_point(curve).flow.units)
  if at == 0 { return Fraction(0) }

  left = curve[at - 1]
  right = curve[at]
  gain = i128((left.head - head).units) * (right.flow - left.flow).units
  Fraction(left.flow.units, gain, (left.head - right.head).units)
}

// The pipes can need far more head than a Head holds, at a flow that no pump could push through.
pub fn needed_head(pipes: Pipes, flow: CubicMetersPerHour) -> Fraction {
  require 0 <= flow <= 10_000_000.001  // The solver looks one liter past its answer.
  claim never panics
  claim result.value() == pipes_head(pipes, ratio(flow.units))
  claim result.bottom <= max_head_bottom

  scaled_loss = i128(pipes.loss.units) * flow.units * flow.units
  Fraction(pipes.lift.units, scaled_loss, i128(pipes.at_flow.units) * pipes.at_flow.units)
}

// Compares what the pipes need with a head, at a flow that's a sum of readings. The result is
// positive if they need more, and negative if they need less.
pub fn compare_need(pipes: Pipes, flow: BigFraction, head: Head) -> Int {
  claim (result >= 0) == at_most(ratio(head.units), pipes_head(pipes, flow.value()))
  claim (result <= 0) == at_most(pipes_head(pipes, flow.value()), ratio(head.units))

  scale = flow.bottom.mul_int(pipes.at_flow.units)
  friction = flow.top.mul(flow.top).mul_int(pipes.loss.units)
  friction.compare(scale.mul(scale).mul_int(head.units - pipes.lift.units))
}
