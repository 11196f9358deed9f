// These carry what's proved of a list of washes over to the lines that it describes.
part of forecast

proof fn same_chains_in(lines: [Line], washes: [Wash], upper: Size, lower: Size, steps: Steps) {
  require describes(washes, lines)
  claim holds_up_in(lines, upper, lower, steps.count)
    == drying.reaches_in(washes, upper, lower, steps.count)
  decreases max(steps.count, 0)

  if steps.count > 0 {
    prove every next in 0..lines.size {
      holds_up_in(lines, upper, next, steps.count - 1)
        == drying.reaches_in(washes, upper, next, steps.count - 1)
    } by {
      same_chains_in(lines, washes, upper, next, Steps { count: steps.count - 1 })
    }
  }
}

proof fn same_chains(lines: [Line], washes: [Wash], upper: Size, lower: Size) {
  require describes(washes, lines)
  claim holds_up(lines, upper, lower) == drying.reaches(washes, upper, lower)

  prove every steps: Steps {
    holds_up_in(lines, upper, lower, steps.count)
      == drying.reaches_in(washes, upper, lower, steps.count)
  } by {
    same_chains_in(lines, washes, upper, lower, steps)
  }
}

proof fn washes_have_the_same_chains(lines: [Line], washes: [Wash]) {
  require describes(washes, lines)
  claim every upper in 0..lines.size {
    every lower in 0..lines.size {
      holds_up(lines, upper, lower) == drying.reaches(washes, upper, lower)
    }
  } by {
    same_chains(lines, washes, upper, lower)
  }
}

// A line that's in a circle with any other holds itself up.
proof fn circles_come_round(lines: [Line], washes: [Wash], at: Size) {
  require describes(washes, lines) and at < lines.size
  claim every other in 0..lines.size {
    if holds_up(lines, other, at) and holds_up(lines, at, other) { holds_up(lines, at, at) }
  } by {
    washes_have_the_same_chains(lines, washes)
    drying.chains_join(washes, at, other, at)
  }
}

proof fn wet_lines_have_circles(lines: [Line], washes: [Wash], spells: [Spell?]) {
  require describes(washes, lines) and drying.is_schedule(washes, spells)
  claim every at in 0..lines.size {
    (spells[at] is none)
      == any upper in 0..lines.size { holds_up(lines, upper, upper) and holds_up(lines, upper, at) }
  } by {
    washes_have_the_same_chains(lines, washes)
    drying.only_circles_keep_loads_wet(washes, spells, at)
  }
}

// What `forecast` claims of the times, which is enough to settle them.
spec fn are_on_time(fates: [Fate]) -> Bool {
  every fate in fates {
    match fate.spell {
      some(spell) => spell.start >= 0
        and spell.finish == spell.start + fate.line.load.minutes
        and (every upper in fates {
          if drips_on(upper.line, fate.line) {
            upper.spell is some(theirs) and theirs.finish <= spell.start
          }
        })
        and (spell.start == 0 or any upper in fates {
          drips_on(upper.line, fate.line) and upper.spell?.finish == spell.start
        })
      none => any upper in fates { drips_on(upper.line, fate.line) and upper.spell is none }
    }
  }
}

// Those above a load are dry before it is, so this goes by induction on the time.
proof fn dries_alike(mine: [Fate], theirs: [Fate], i: Size, j: Size, finish: Int) {
  require are_on_time(mine) and are_on_time(theirs)
  require every a in mine {
    any b in theirs { a.line == b.line }
  }

  require every b in theirs {
    any a in mine { a.line == b.line }
  }

  require i < mine.size and j < theirs.size and mine[i].line == theirs[j].line
  require mine[i].spell?.finish == finish
  claim theirs[j].spell?.finish == finish
  decreases max(finish, 0)

  prove every a in 0..mine.size {
    every b in 0..theirs.size {
      if mine[a].line == theirs[b].line and drips_on(mine[a].line, mine[i].line) {
        theirs[b].spell?.finish == mine[a].spell?.finish
      }
    }
  } by {
    if mine[a].line == theirs[b].line and drips_on(mine[a].line, mine[i].line) {
      if mine[a].spell is some(spell) { dries_alike(mine, theirs, a, b, spell.finish) }
    }
  }
}
