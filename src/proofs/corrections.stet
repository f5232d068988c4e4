part of corrections

// A pump's curve never rises, so it can make the same head at any lower flow.
proof fn less_is_within_curves(pumps: [Pump], held: Crossing, open: Crossing) {
  require is_within_curves(pumps, open.duties), is_throttled(held, open)
  claim is_within_curves(pumps, held.duties)

  prove every i in 0..pumps.size {
    held.duties[i].flow == 0
      or curves.can_produce(pumps[i].curve, held.duties[i].flow.units, held.duties[i].head.value())
  } by {
    curves.less_can_be_produced(
      pumps[i].curve,
      held.duties[i].flow.units,
      open.duties[i].flow.units,
      held.duties[i].head.value(),
    )
  }
}
