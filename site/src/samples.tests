// Lines for the tests of the rules.
import ./drying { Minutes }
import ./geometry { Meters, Point }
import ./valley { Hook, Line, Load, Neighbor, Washing }

// A line from its owner's home to Hugo's. Each end is its x, y and height.
pub fn line(
  owner: Neighbor,
  from: (Meters, Meters, Meters),
  to: (Meters, Meters, Meters),
  washing: Washing = :towels,
  length: Meters = 10,
  minutes: Minutes = 60,
  patience: Int? = none,
) -> Line {
  Line {
    load: Load { washing, length, minutes, patience },
    from: Hook { owner, at: Point { x: from.0, y: from.1, height: from.2 } },
    to: Hook { owner: :hugo, at: Point { x: to.0, y: to.1, height: to.2 } },
  }
}
