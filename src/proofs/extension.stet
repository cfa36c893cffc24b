// What holds of one hole as it's stretched.
part of extension

spec fn adds_no_clash(instrument: Instrument, hole: Hole, planned: Hole, holes: [Hole]) -> Bool {
  every other in holes {
    if not instrument.clash(planned, other) { not instrument.clash(hole, other) }
  }
}

// The stripe has grown by no more than half of the room that there was between it and the other.
spec fn leaves_half(stripe: Rect, planned: Rect, other: Rect, gap: Length) -> Bool {
  are_side_by_side(planned, other, gap)
    or 2 * stripe.top <= planned.top + other.bottom - gap
    or 2 * stripe.bottom >= planned.bottom + other.top + gap
}
