// The crossings along a line, measured for drawing. Which line is the upper one always comes from
// the exact rules, and never from these rounded numbers.
import ./geometry { Meeting }
import ./place { Place }
import ./valley { Line }

// `along` is how far along the line the other one crosses it, from 0 to 1, and `meeting` is how the
// line passes the other.
pub data Pass {
  other: Line,
  meeting: Meeting,
  along: F64,
  at: Place,
  height: F64,
  other_height: F64,
}

// In order from the line's own home.
pub fn passes(line: Line, lines: [Line]) -> List<Pass> {
  lines
    .filter(other => other.owner() != line.owner())
    .filter_map(other => pass(line, other))
    .sorted_by(it => it.along.ordered_bits())
}

fn pass(line: Line, other: Line) -> Pass? {
  spot = try geometry.crossing(line.span(), other.span())
  along = F64(spot.first) / F64(spot.parts)
  Pass {
    other,
    meeting: geometry.meeting(line.span(), other.span()),
    along,
    at: start_of(line).toward(end_of(line), along),
    height: height_at(line, spot.first, spot.parts),
    other_height: height_at(other, spot.second, spot.parts),
  }
}

// The line's height at `steps / parts` of the way along it.
pub fn height_at(line: Line, steps: Int, parts: Int) -> F64 {
  F64(line.span().scaled_height(steps, parts)) / F64(parts)
}

pub fn crossings_among(lines: [Line]) -> List<Place> {
  lines.flat_map(
    line => passes(line, lines).filter(pass => pass.meeting == :over).map(pass => pass.at)
  )
}

pub fn start_of(line: Line) -> Place { place.of_point(line.from.at) }
pub fn end_of(line: Line) -> Place { place.of_point(line.to.at) }
