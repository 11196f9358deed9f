// Where a line's rope and clothes are drawn.
import math
import ./passes { end_of, passes, start_of }
import ./place { Place }
import ./valley { Line }

// How far below its line a piece of washing reaches in the picture.
const drop = 38.0

// The rope, with a gap wherever it goes under another, as in a diagram of a knot.
pub fn rope(line: Line, lines: [Line]) -> Text {
  (start, end) = (start_of(line), end_of(line))
  half_gap = 17.0 / start.distance_to(end)
  var path = "M {start.pair()}", drawn_to = 0.0
  for pass in passes(line, lines) {
    if pass.meeting != :under { continue }
    if pass.along - half_gap > drawn_to {
      path += " L {start.toward(end, pass.along - half_gap).pair()}"
    }

    drawn_to = min(pass.along + half_gap, 1.0)
    path += " M {start.toward(end, drawn_to).pair()}"
  }

  "{path} L {end.pair()}"
}

// A transform for each piece of washing. They're pegged all along the line, but leave the crossings
// in plain view.
pub fn pieces(line: Line, lines: [Line], width: F64) -> List<Text> {
  others = lines.filter(other => other.owner() != line.owner())
  spaced = pieces_clear_of(others, line, width)

  // A line that's crowded all along still has to show its washing.
  if spaced.size >= 2 { spaced } else { pieces_clear_of([], line, width) }
}

fn pieces_clear_of(others: [Line], line: Line, width: F64) -> List<Text> {
  (a, b) = (start_of(line), end_of(line))
  (left, right) = if a.x <= b.x { (a, b) } else { (b, a) }
  angle = (right - left).radians()
  (across, down) = (place.heading(angle), place.heading(angle + math.pi / 2.0))
  var transforms = List<Text>(), distance = 30.0 + width / 2.0
  while distance < left.distance_to(right) - 30.0 - width / 2.0 {
    peg = left + across * distance
    corners = [peg - across * (width / 2.0), peg, peg + across * (width / 2.0)]
    if corners.all(it => is_clear(it, others) and is_clear(it + down * (drop * 0.6), others)) {
      transforms.push("translate({peg.pair()}) rotate({angle.to_degrees().round_to(1)})")
      distance += width + 9.0
    } else {
      distance += 4.0
    }
  }

  transforms
}

fn is_clear(at: Place, lines: [Line]) -> Bool {
  lines.all(line => at.distance_to_segment(start_of(line), end_of(line)) > 13.0)
}
