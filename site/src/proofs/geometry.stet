// The algebra behind `meeting_is_exact`.
part of geometry

// Two spots that are the same fractions of the way along, though they may count in different parts.
spec fn is_same_place(one: Spot, other: Spot) -> Bool {
  one.first * other.parts == other.first * one.parts
    and one.second * other.parts == other.second * one.parts
}

proof fn shared_value_is_in_both_ranges(a: Meters, b: Meters, c: Meters, d: Meters, spot: Spot) {
  require spot.parts > 0 and 0 <= spot.first <= spot.parts and 0 <= spot.second <= spot.parts
  require between(a, b, spot.first, spot.parts) == between(c, d, spot.second, spot.parts)
  claim ranges_overlap(a, b, c, d)
}

proof fn parallel_spans_run_along(a: Span, b: Span, spot: Spot) {
  require is_shared(a, b, spot) and b.side_of(a.from) == b.side_of(a.to)
  claim crossing(a, b) is none and runs_along(a, b)

  shared_value_is_in_both_ranges(a.from.x, a.to.x, b.from.x, b.to.x, spot)
  shared_value_is_in_both_ranges(a.from.y, a.to.y, b.from.y, b.to.y, spot)
}

// If a value passes through zero on its way, it does so `from / (from - to)` of the way along.
proof fn passes_zero(from: Int, to: Int, steps: Int, parts: Int) {
  require parts > 0 and 0 <= steps <= parts and between(from, to, steps, parts) == 0
  claim from * parts == steps * (from - to)
  claim if from > to { to <= 0 <= from } else { from <= 0 <= to }
}

proof fn slanting_spans_cross(a: Span, b: Span, spot: Spot) {
  require is_shared(a, b, spot) and b.side_of(a.from) != b.side_of(a.to)
  claim crossing(a, b) is some(found) and is_same_place(found, spot)

  passes_zero(b.side_of(a.from), b.side_of(a.to), spot.first, spot.parts)
  passes_zero(a.side_of(b.from), a.side_of(b.to), spot.second, spot.parts)
}

proof fn clears_in_other_parts(a: Span, b: Span, one: Spot, other: Spot) {
  require one.parts > 0 and other.parts > 0 and is_same_place(one, other) and clears(a, b, one)
  claim clears(a, b, other)

  height_in_other_parts(a, one.first, one.parts, other.first, other.parts)
  height_in_other_parts(b, one.second, one.parts, other.second, other.parts)
}

// The same fraction of the way along is on the same side of the middle, and so at the same height.
proof fn height_in_other_parts(
  span: Span,
  steps: Int,
  parts: Int,
  other_steps: Int,
  other_parts: Int,
) {
  require parts > 0 and other_parts > 0 and steps * other_parts == other_steps * parts
  claim height_along(span, steps, parts) * other_parts
    == height_along(span, other_steps, other_parts) * parts
}

// The order in which two lines were strung makes no difference.
proof fn meeting_is_mutual(a: Span, b: Span) {
  claim (meeting(a, b) == :over) == (meeting(b, a) == :under)
  claim (meeting(a, b) == :touching) == (meeting(b, a) == :touching)
}

// Whether `meeting` gives the answer that this shared spot calls for.
spec fn is_answer_at(a: Span, b: Span, spot: Spot) -> Bool {
  if are_parallel(a, b) or is_too_close(a, b, spot) { return meeting(a, b) == :touching }
  meeting(a, b) == if clears(a, b, spot) { :over } else { :under }
}

proof fn any_spot_gives_the_answer(a: Span, b: Span, spot: Spot) {
  require is_shared(a, b, spot)
  claim is_answer_at(a, b, spot)

  if are_parallel(a, b) {
    parallel_spans_run_along(a, b, spot)
  } else {
    slanting_spans_cross(a, b, spot)
    if crossing(a, b) is some(found) {
      // One span clears the other at the spot that was found just when it does at this one.
      if clears(a, b, found) { clears_in_other_parts(a, b, found, spot) }
      if clears(a, b, spot) { clears_in_other_parts(a, b, spot, found) }
      if clears(b, a, swapped(found)) { clears_in_other_parts(b, a, swapped(found), swapped(spot)) }
      if clears(b, a, swapped(spot)) { clears_in_other_parts(b, a, swapped(spot), swapped(found)) }
    }
  }
}

spec fn swapped(spot: Spot) -> Spot { Spot { ..spot, first: spot.second, second: spot.first } }

proof fn each_answer_has_a_spot(a: Span, b: Span) {
  claim if meeting(a, b) != :apart { meet(a, b) }

  if crossing(a, b) is none and runs_along(a, b) { spans_that_run_along_meet(a, b) }
}

// If one span runs along another, then an end of one of them is on the other.
proof fn spans_that_run_along_meet(a: Span, b: Span) {
  require runs_along(a, b)
  claim meet(a, b)

  if is_on(a, b.from) {
    spec spot = spot_of(a, b.from)
    prove is_shared(a, b, spot)
  } else if is_on(a, b.to) {
    spec spot = spot_of(a, b.to)
    prove is_shared(a, b, Spot { ..spot, second: spot.parts })
  } else {
    one_range_is_enough(a, b.from)
    one_range_is_enough(a, b.to)
    one_range_is_enough(b, a.from)
    prove is_on(b, a.from)
    spec spot = spot_of(b, a.from)
    prove is_shared(a, b, swapped(spot))
  }
}

spec fn is_on(span: Span, point: Point) -> Bool {
  span.side_of(point) == 0
    and ranges_overlap(span.from.x, span.to.x, point.x, point.x)
    and ranges_overlap(span.from.y, span.to.y, point.y, point.y)
}

proof fn one_range_is_enough(span: Span, point: Point) {
  require span.side_of(point) == 0
  claim if span.from.x != span.to.x and ranges_overlap(span.from.x, span.to.x, point.x, point.x) {
    ranges_overlap(span.from.y, span.to.y, point.y, point.y)
  }

  claim if span.from.y != span.to.y and ranges_overlap(span.from.y, span.to.y, point.y, point.y) {
    ranges_overlap(span.from.x, span.to.x, point.x, point.x)
  }
}

// How far along a span a point is, and the start of any other span.
spec fn spot_of(span: Span, point: Point) -> Spot {
  claim if is_on(span, point) { is_shared(span, Span { from: point, to: point }, result) }

  if span.from.x != span.to.x {
    Spot { first: (point.x - span.from.x).abs(), second: 0, parts: (span.to.x - span.from.x).abs() }
  } else {
    Spot {
      first: (point.y - span.from.y).abs(),
      second: 0,
      parts: max((span.to.y - span.from.y).abs(), 1),
    }
  }
}
