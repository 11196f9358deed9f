// These carry what's proved of a list of washes over to the lines that it describes.
part of forecast

proof fn same_chains_in(lines: [Line], washes: [Wash], upper: Size, lower: Size, steps: Steps) {
  require describes(washes, lines)
  claim holds_up_in(lines, upper, lower, steps.count)
    == drying.reaches_in(washes, upper, lower, steps.count)
  decreases max(steps.count, 0)

  if steps.count > 0 {
    prove every next in 0..lines.size {
      holds_up_in(lines, upper, next, steps.count - 1)
        == drying.reaches_in(washes, upper, next, steps.count - 1)
    } by {
      same_chains_in(lines, washes, upper, next, Steps { count: steps.count - 1 })
    }
  }
}

proof fn same_chains(lines: [Line], washes: [Wash], upper: Size, lower: Size) {
  require describes(washes, lines)
  claim holds_up(lines, upper, lower) == drying.reaches(washes, upper, lower)

  prove every steps: Steps {
    holds_up_in(lines, upper, lower, steps.count)
      == drying.reaches_in(washes, upper, lower, steps.count)
  } by {
    same_chains_in(lines, washes, upper, lower, steps)
  }
}

proof fn washes_have_the_same_chains(lines: [Line], washes: [Wash]) {
  require describes(washes, lines)
  claim every upper in 0..lines.size {
    every lower in 0..lines.size {
      holds_up(lines, upper, lower) == drying.reaches(washes, upper, lower)
    }
  } by {
    same_chains(lines, washes, upper, lower)
  }
}

// A line that's in a circle with any other holds itself up.
proof fn circles_come_round(lines: [Line], washes: [Wash], at: Size) {
  require describes(washes, lines) and at < lines.size
  claim every other in 0..lines.size {
    if holds_up(lines, other, at) and holds_up(lines, at, other) { holds_up(lines, at, at) }
  } by {
    washes_have_the_same_chains(lines, washes)
    drying.chains_join(washes, at, other, at)
  }
}

proof fn wet_lines_have_circles(lines: [Line], washes: [Wash], spells: [Spell?]) {
  require describes(washes, lines) and drying.is_schedule(washes, spells)
  claim every at in 0..lines.size {
    (spells[at] is none)
      == any upper in 0..lines.size { holds_up(lines, upper, upper) and holds_up(lines, upper, at) }
  } by {
    washes_have_the_same_chains(lines, washes)
    drying.only_circles_keep_loads_wet(washes, spells, at)
  }
}
