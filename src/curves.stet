// Reads values off a pump's curve and the pipes' curve.
//
// The arithmetic is exact, and each result is rounded once, in the direction that can't flatter
// the pump.
import ./jobs { CubicMetersPerHour, Curve, Flow, Head, Pipes, Point }

// The pipes can need far more head than a Head holds, at a flow that no pump could push through.
pub type Micrometers = i128

// Says whether a point is on or below a pump's curve. Both numbers are counts of their type's last
// place, which are liters per hour and micrometers.
pub spec fn can_produce(curve: [Point], flow: Int, head: Int) -> Bool {
  any i in 1..curve.size { is_under_line(curve[i - 1], curve[i], flow, head) }
}

spec fn is_under_line(left: Point, right: Point, flow: Int, head: Int) -> Bool {
  left.flow.units <= flow <= right.flow.units
    and (left.head.units - head) * (right.flow.units - left.flow.units)
      >= (left.head.units - right.head.units) * (flow - left.flow.units)
}

// A Curve's type orders each point and the next. This extends that to any two points.
proof fn keeps_falling(curve: Curve) {
  claim every i in 0..curve.size {
    every j in i + 1..curve.size {
      curve[i].flow < curve[j].flow and curve[i].head >= curve[j].head
    }
  }
}

// A pump that can give some flow against some head can give less against less.
pub proof fn less_is_easier(curve: Curve, flow: Int, head: Int, less_flow: Int, less_head: Int) {
  require can_produce(curve, flow, head), 0 <= less_flow <= flow, less_head <= head
  claim can_produce(curve, less_flow, less_head)

  keeps_falling(curve)
  spec at = stretch_of(curve, less_flow)
  prove is_under_line(curve[at - 1], curve[at], less_flow, less_head)
}

pub proof fn shutoff_is_highest(curve: Curve) {
  claim every flow: Int, head: Int {
    if can_produce(curve, flow, head) { head <= curve[0].head.units }
  }
}

// The index of the first point, after the one at zero, that's at this flow or beyond it.
spec fn stretch_of(curve: [Point], flow: Int) -> Int {
  1 + (curve[1..].find_where(point => point.flow.units >= flow) else 0)
}

pub fn last_point(curve: Curve) -> Point { curve[curve.size - 1] }

// Returns the most head that the pump makes at this flow.
pub fn head_at(curve: Curve, flow: Flow) -> Head {
  require flow <= last_point(curve).flow
  claim can_produce(curve, flow.units, result.units)
  claim not can_produce(curve, flow.units, result.units + 1)

  var at = 1
  while curve[at].flow < flow {
    invariant 1 <= at < curve.size and curve[at - 1].flow <= flow

    at += 1
  }

  left = curve[at - 1]
  right = curve[at]
  gain = i128((left.head - right.head).units) * (right.flow - flow).units
    / (right.flow - left.flow).units
  Head.units(right.head.units + Int(gain))
}

// Returns the most flow that the pump gives against this head, as far as its curve goes. If it
// can't make that head at all, its check valve stays shut, and it gives none.
pub fn flow_against(curve: Curve, head: Micrometers) -> Flow {
  claim result <= last_point(curve).flow
  claim result == 0 or can_produce(curve, result.units, head)
  claim every flow: Int {
    if flow > result.units { not can_produce(curve, flow, head) }
  }

  proof keeps_falling(curve)

  at = curve.find_where(point => point.head.units < head) else return last_point(curve).flow
  if at == 0 { return 0 }

  left = curve[at - 1]
  right = curve[at]
  gain = (left.head.units - head) * (right.flow - left.flow).units / (left.head - right.head).units

  // The rest of the curve is lower still.
  prove every flow: Int {
    every i in at + 1..curve.size { not is_under_line(curve[i - 1], curve[i], flow, head) }
  }

  Flow.units(left.flow.units + Int(gain))
}

// Says whether a head is enough to push a flow through the pipes, in the units of `can_produce`.
pub spec fn is_enough(pipes: Pipes, flow: Int, head: Int) -> Bool {
  (head - pipes.lift.units) * pipes.at_flow.units * pipes.at_flow.units
    >= pipes.loss.units * flow * flow
}

// Returns the least head that pushes this flow through the pipes.
pub fn needed_head(pipes: Pipes, flow: CubicMetersPerHour) -> Micrometers {
  claim is_enough(pipes, flow.units, result) and not is_enough(pipes, flow.units, result - 1)

  scaled_loss = i128(pipes.loss.units) * flow.units * flow.units
  scale = i128(pipes.at_flow.units) * pipes.at_flow.units
  pipes.lift.units + (scaled_loss + scale - 1) / scale
}
