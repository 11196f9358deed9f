// Where two taut lines cross on the map, and which is the higher there. It's all worked out in
// whole numbers, so no rounding ever decides who drips on whom.
part proofs/geometry

// Washing hangs this many meters below its line, so a line that passes any closer would touch it.
pub const clearance = 2

pub type Meters = Int where 0 <= it <= 100

// x and y are a place on the map, and the height is measured from the river.
pub data Point { x: Meters, y: Meters, height: Meters }

// `lift` is how many meters the middle is raised, or lowered if it's negative. The span runs
// straight from each end to that middle.
pub data Span { from: Point, to: Point, lift: Lift = 0 }
pub type Lift = Int where -100 <= it <= 100

// A place on each of two spans. It's `first / parts` of the way along one, and `second / parts` of
// the way along the other.
pub data Spot { first: Int, second: Int, parts: Int }

// How one span passes another.
pub type Meeting = apart | over | under | touching

// A coordinate that's `steps / parts` of the way from one value to another, multiplied by `parts`.
spec fn between(from: Int, to: Int, steps: Int, parts: Int) -> Int {
  from * (parts - steps) + to * steps
}

// A span's height at `steps / parts` of the way along it, multiplied by `parts`. It's on the
// straight stretch between the middle and the nearer end.
spec fn height_along(span: Span, steps: Int, parts: Int) -> Int {
  twice_middle = span.from.height + span.to.height + 2 * span.lift
  if 2 * steps <= parts {
    span.from.height * (parts - 2 * steps) + twice_middle * steps
  } else {
    twice_middle * (parts - steps) + span.to.height * (2 * steps - parts)
  }
}

// Whether the spot is on both spans, and is the same place on the map for both.
pub spec fn is_shared(a: Span, b: Span, spot: Spot) -> Bool {
  Spot { first, second, parts } = spot
  parts > 0
    and 0 <= first <= parts
    and 0 <= second <= parts
    and between(a.from.x, a.to.x, first, parts) == between(b.from.x, b.to.x, second, parts)
    and between(a.from.y, a.to.y, first, parts) == between(b.from.y, b.to.y, second, parts)
}

// Whether the first span is at least 2 m above the second at this spot.
pub spec fn clears(a: Span, b: Span, spot: Spot) -> Bool {
  height_along(a, spot.first, spot.parts)
    >= height_along(b, spot.second, spot.parts) + 2 * spot.parts
}

// Whether the spans are less than 2 m apart in height at this spot.
pub spec fn is_too_close(a: Span, b: Span, spot: Spot) -> Bool {
  gap = height_along(a, spot.first, spot.parts) - height_along(b, spot.second, spot.parts)
  gap.abs() < 2 * spot.parts
}

// Whether the spans have the same direction on the map, or opposite ones.
pub spec fn are_parallel(a: Span, b: Span) -> Bool {
  (a.to.x - a.from.x) * (b.to.y - b.from.y) == (a.to.y - a.from.y) * (b.to.x - b.from.x)
}

// The next three say what the words of the rules mean, with nothing taken from the code below.

// Two spans meet if some place on the map is on both.
pub spec fn meet(a: Span, b: Span) -> Bool {
  any spot: Spot { is_shared(a, b, spot) }
}

// One passes over another if they cross, and it's at least 2 m higher at that place.
pub spec fn passes_over(a: Span, b: Span) -> Bool {
  opaque

  not are_parallel(a, b) and any spot: Spot { is_shared(a, b, spot) and clears(a, b, spot) }
}

// They would touch if they're less than 2 m apart where they meet, or one lies along the other.
pub spec fn would_touch(a: Span, b: Span) -> Bool {
  opaque

  any spot: Spot {
    is_shared(a, b, spot) and (is_too_close(a, b, spot) or are_parallel(a, b))
  }
}

// This is straight from end to end, whatever the lift.
pub fn Span.squared_length(self) -> Int {
  (east, south, rise) = (@to.x - @from.x, @to.y - @from.y, @to.height - @from.height)
  east * east + south * south + rise * rise
}

// Twice the area of the triangle that the span makes with a point on the map. Its sign says which
// side the point is on.
fn Span.side_of(self, point: Point) -> Int {
  (@to.x - @from.x) * (point.y - @from.y) - (@to.y - @from.y) * (point.x - @from.x)
}

// The one place where the spans cross on the map. Parallel spans have none.
pub fn crossing(a: Span, b: Span) -> Spot? {
  claim if result is some(spot) { is_shared(a, b, spot) }

  (first, second) = (b.side_of(a.from), -a.side_of(b.from))
  parts = first - b.side_of(a.to)
  spot = if parts < 0 {
    Spot { first: -first, second: -second, parts: -parts }
  } else {
    Spot { first, second, parts }
  }

  if parts == 0 or not (0 <= spot.first <= spot.parts and 0 <= spot.second <= spot.parts) {
    return none
  }

  spot
}

fn ranges_overlap(a: Int, b: Int, c: Int, d: Int) -> Bool {
  min(a, b) <= max(c, d) and min(c, d) <= max(a, b)
}

// Whether one span lies along the other on the map, for some of its way.
fn runs_along(a: Span, b: Span) -> Bool {
  a.side_of(b.from) == 0
    and a.side_of(b.to) == 0
    and b.side_of(a.from) == 0
    and b.side_of(a.to) == 0
    and ranges_overlap(a.from.x, a.to.x, b.from.x, b.to.x)
    and ranges_overlap(a.from.y, a.to.y, b.from.y, b.to.y)
}

// The span's height at `steps / parts` of the way along it, multiplied by `parts`.
pub fn Span.scaled_height(self, steps: Int, parts: Int) -> Int {
  claim result == height_along(self, steps, parts)

  straight = @from.height * parts + (@to.height - @from.height) * steps
  straight + 2 * @lift * min(steps, parts - steps)
}

// Two spans that run along each other have no one crossing to decide between them, so they count as
// touching.
pub fn meeting(a: Span, b: Span) -> Meeting {
  spot = crossing(a, b) else return if runs_along(a, b) { :touching } else { :apart }
  gap = a.scaled_height(spot.first, spot.parts) - b.scaled_height(spot.second, spot.parts)
  if gap >= clearance * spot.parts { return :over }
  if gap <= -clearance * spot.parts { return :under }
  :touching
}

// This is the promise about `meeting`. Each of its four answers is given exactly when it's true of
// the spans.
pub proof fn meeting_is_exact(a: Span, b: Span) {
  claim (meeting(a, b) == :apart) == not meet(a, b)
  claim (meeting(a, b) == :over) == passes_over(a, b)
  claim (meeting(a, b) == :under) == passes_over(b, a)
  claim (meeting(a, b) == :touching) == would_touch(a, b)

  meeting_is_mutual(a, b)

  // Spans that aren't apart share a spot, and any such spot settles the answer, either way round.
  each_answer_has_a_spot(a, b)
  each_answer_has_a_spot(b, a)
  prove every spot: Spot {
    if is_shared(a, b, spot) { is_answer_at(a, b, spot) }
  } by {
    any_spot_gives_the_answer(a, b, spot)
  }

  prove every spot: Spot {
    if is_shared(b, a, spot) { is_answer_at(b, a, spot) }
  } by {
    any_spot_gives_the_answer(b, a, spot)
  }
}

// The promise above doesn't mention `crossing`, which is where the page draws a drip. This says
// that an upper span always has one, and is the higher at that very place.
pub proof fn over_is_decided_at_the_crossing(a: Span, b: Span) {
  claim (meeting(a, b) == :over) == (crossing(a, b) is some(spot) and clears(a, b, spot))
}
