// The algebra behind `no_crossing_is_missed`.
part of geometry

// Two spots that are the same fractions of the way along, though they may count in different parts.
spec fn is_same_place(one: Spot, other: Spot) -> Bool {
  one.first * other.parts == other.first * one.parts
    and one.second * other.parts == other.second * one.parts
}

proof fn shared_value_is_in_both_ranges(a: Int, b: Int, c: Int, d: Int, spot: Spot) {
  require spot.parts > 0 and 0 <= spot.first <= spot.parts and 0 <= spot.second <= spot.parts
  require between(a, b, spot.first, spot.parts) == between(c, d, spot.second, spot.parts)
  claim ranges_overlap(a, b, c, d)
}

proof fn parallel_spans_run_along(a: Span, b: Span, spot: Spot) {
  require is_shared(a, b, spot) and b.side_of(a.from) == b.side_of(a.to)
  claim crossing(a, b) is none and runs_along(a, b)

  shared_value_is_in_both_ranges(a.from.x, a.to.x, b.from.x, b.to.x, spot)
  shared_value_is_in_both_ranges(a.from.y, a.to.y, b.from.y, b.to.y, spot)
}

// If a value passes through zero on its way, it does so `from / (from - to)` of the way along.
proof fn passes_zero(from: Int, to: Int, steps: Int, parts: Int) {
  require parts > 0 and 0 <= steps <= parts and between(from, to, steps, parts) == 0
  claim from * parts == steps * (from - to)
  claim if from > to { to <= 0 <= from } else { from <= 0 <= to }
}

proof fn slanting_spans_cross(a: Span, b: Span, spot: Spot) {
  require is_shared(a, b, spot) and b.side_of(a.from) != b.side_of(a.to)
  claim crossing(a, b) is some(found) and is_same_place(found, spot)

  passes_zero(b.side_of(a.from), b.side_of(a.to), spot.first, spot.parts)
  passes_zero(a.side_of(b.from), a.side_of(b.to), spot.second, spot.parts)
}

proof fn clears_in_other_parts(a: Span, b: Span, one: Spot, other: Spot) {
  require one.parts > 0 and other.parts > 0 and is_same_place(one, other) and clears(a, b, one)
  claim clears(a, b, other)

  prove spare_height(a, b, one) * other.parts == spare_height(a, b, other) * one.parts
}

spec fn spare_height(a: Span, b: Span, spot: Spot) -> Int {
  between(a.from.height, a.to.height, spot.first, spot.parts)
    - between(b.from.height, b.to.height, spot.second, spot.parts)
    - clearance * spot.parts
}
