// A hint is one step toward the three-peg rigging that's most like the player's own.
import ./rigging { Rigging, Shift, touch }
import ./solver
import ./valley { Line, Valley }

pub type Hint = hang(Line) | take_down(Line) | shift(Shift) | perfect

// The lines to point out on the map.
pub fn Hint.lines_in(self, rigging: Rigging) -> List<Line> {
  match self {
    :hang(line) | :take_down(line) => [line]
    :shift(shift) =>
      rigging.lines.filter(line => shift.from == line.owner() or shift.to == line.owner())
    :perfect => []
  }
}

pub fn next_step(valley: Valley, rigging: Rigging) -> Hint {
  step_toward(solver.quickest(valley, valley.best).riggings, rigging)
}

fn step_toward(goals: [Rigging], rigging: Rigging) -> Hint {
  // No hinted step is refused. A line that's to be hung has just what its household holds now.
  claim match result {
    :hang(line) =>
      rigging.allows(line) and line.trinket == rigging.line_of(line.from.owner)?.trinket
    :take_down(line) => rigging.lines.has(line)
    :shift(shift) => rigging.permits(shift)
    :perfect => true
  }

  goal = goals.max_by(solution => solution.lines.count(line => rigging.lines.has(line)))
    else panic("a valley can't be finished in its best time")

  missing = goal.lines.filter(line => not rigging.lines.has(line))
  ready = missing.filter(line => not has_to_wait(line, missing))
  misplaced = rigging.lines.filter(
    line => line.trinket is not none and line.trinket != goal.line_of(line.owner())?.trinket
  )

  for wanted in ready {
    if shift_for(wanted, misplaced, rigging) is some(shift) { return :shift(shift) }
  }

  for wanted in ready {
    line = wanted.holding(rigging.line_of(wanted.owner())?.trinket)
    if is_on_course(line, goal)
        and not rigging.lines.has(line)
        and rigging.having(line) is not none {
      return :hang(line)
    }
  }

  for line in misplaced {
    shift = Shift { trinket: line.trinket else continue, from: line.owner() }
    if rigging.shifted(shift) is not none { return :shift(shift) }
  }

  // If any of the goal's lines are still missing, then other lines are in their way.
  if rigging.lines.first_where(line => not is_on_course(line, goal)) is some(line) {
    return :take_down(line)
  }

  if rigging.lines.first_where(line => has_to_wait(line, missing)) is some(line) {
    return :take_down(line)
  }

  :perfect
}

// A line goes up bare, and is bent afterward. Until then, one that would touch it has to stay down,
// even if the goal has both.
fn has_to_wait(line: Line, missing: [Line]) -> Bool {
  missing.any(
    other => other.trinket is not none
      and other.owner() != line.owner()
      and touch(line, other.holding(none))
  )
}

// Whether the line is one of the goal's, or only lacks its balloon or stone.
fn is_on_course(line: Line, goal: Rigging) -> Bool {
  goal.lines.any(wanted => line == wanted or line == wanted.holding(none))
}

// Brings a household what its line is meant to hold, if the line is then in place or can be moved
// there.
fn shift_for(wanted: Line, misplaced: [Line], rigging: Rigging) -> Shift? {
  claim if result is some(shift) { rigging.permits(shift) }

  from_stall = Shift { trinket: try wanted.trinket, to: wanted.owner() }
  moves = misplaced.map(line => Shift { ..from_stall, from: line.owner() })
  (moves + [from_stall]).first_where(shift => rigging.shifted(shift)?.having(wanted) is not none)
}
