// A hint is one step toward the three-peg rigging that's most like the player's own.
import ./rigging { Rigging }
import ./solver
import ./valley { Line, Valley }

pub type Hint = hang(Line) | take_down(Line) | perfect

pub fn next_step(valley: Valley, rigging: Rigging) -> Hint {
  goal = solver.quickest(valley, valley.best).riggings
      .max_by(solution => solution.lines.count(line => rigging.lines.has(line)))
    else panic("a valley can't be finished in its best time")

  missing = goal.lines.filter(line => not rigging.lines.has(line))
  if missing.first_where(line => rigging.having(line) is not none) is some(line) {
    return :hang(line)
  }

  // If any of the goal's lines are missing, then lines that it doesn't have are in their way.
  if rigging.lines.first_where(line => not goal.lines.has(line)) is some(line) {
    return :take_down(line)
  }

  :perfect
}
