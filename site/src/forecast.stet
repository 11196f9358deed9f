// What the afternoon holds for each load that's up.
part proofs/forecast

import ./drying { Spell, Steps, Wash }
import ./geometry { meeting, passes_over }
import ./valley { Line, Neighbor }

// `spell` is none for a load that never dries, and its `waited_for` is a position in the forecast.
// `circle` has everyone in the load's circle of drips, if it's in one. `stained_by` is the owner of
// a load that turns it pink.
pub data Fate { line: Line, spell: Spell?, circle: List<Neighbor>, stained_by: Neighbor? }

// One line drips on another if they cross on the map, and it's the higher at that very place.
pub fn drips_on(upper: Line, lower: Line) -> Bool {
  claim result == passes_over(upper.span(), lower.span())

  proof geometry.meeting_is_exact(upper.span(), lower.span())
  meeting(upper.span(), lower.span()) == :over
}

// Whether there's a chain of at most this many lines, each dripping on the next, that starts with
// the line at position `upper` and drips on the one at `lower`.
spec fn holds_up_in(lines: [Line], upper: Size, lower: Size, steps: Int) -> Bool {
  steps > 0 and lower < lines.size and any next in 0..lines.size {
    drips_on(lines[next], lines[lower])
      and (next == upper or holds_up_in(lines, upper, next, steps - 1))
  }
}

// Whether one line drips on another, directly or by way of any number of others.
pub spec fn holds_up(lines: [Line], upper: Size, lower: Size) -> Bool {
  any steps: Steps { holds_up_in(lines, upper, lower, steps.count) }
}

fn stains(upper: Line, lower: Line) -> Bool {
  upper.load.washing.dye == :red and lower.load.washing.dye == :white and drips_on(upper, lower)
}

// Whether these are the owners of the lines that are in a circle with the one at this position.
pub spec fn is_circle_of(lines: [Line], at: Size, owners: [Neighbor]) -> Bool {
  every owner: Neighbor {
    owners.has(owner) == any other, line in lines {
      line.from.owner == owner and holds_up(lines, other, at) and holds_up(lines, at, other)
    }
  }
}

// The fate of each line, in the same order.
pub fn forecast(lines: [Line]) -> List<Fate> {
  claim terminates
  claim never panics
  claim result.size == lines.size and every i, fate in result { fate.line == lines[i] }

  // Nothing starts drying while it's dripped on, and then it takes exactly its drying time.
  claim every fate in result {
    if fate.spell is some(spell) {
      spell.finish == spell.start + fate.line.load.minutes and every upper in result {
        if drips_on(upper.line, fate.line) {
          upper.spell is some(theirs) and theirs.finish <= spell.start
        }
      }
    }
  }

  // Nothing starts before noon.
  claim every fate in result {
    if fate.spell is some(spell) { spell.start >= 0 }
  }

  // It starts at noon, or at the very minute that the load it waited for is dry.
  claim every fate in result {
    if fate.spell is some(spell) {
      match spell.waited_for {
        none => spell.start == 0
        some(last) => result.get(last) is some(upper)
          and drips_on(upper.line, fate.line)
          and upper.spell is some(theirs)
          and theirs.finish == spell.start
      }
    }
  }

  // A load only stays wet forever if one that drips on it does too.
  claim every fate in result {
    if fate.spell is none {
      any upper in result { drips_on(upper.line, fate.line) and upper.spell is none }
    }
  }

  // A load's circle names just those who hold it up, and whom it holds up in turn.
  claim every i, fate in result { is_circle_of(lines, i, fate.circle) }

  // So a load is highlighted exactly when its own drips come round to it, and then it never dries.
  claim every i, fate in result { fate.circle.is_empty() == not holds_up(lines, i, i) }
  claim every fate in result { fate.circle.is_empty() or fate.spell is none }

  // Nothing stays wet forever unless a circle that's highlighted is to blame.
  claim every i, fate in result {
    (fate.spell is none)
      == any j, upper in result { not upper.circle.is_empty() and holds_up(lines, j, i) }
  }

  // Whites turn pink just where red washing drips on them.
  claim every fate in result {
    (fate.stained_by is not none)
      == (fate.line.load.washing.dye == :white and any upper in lines {
        upper.load.washing.dye == :red and drips_on(upper, fate.line)
      })
  }

  // The neighbor who's blamed for that has red washing right above them.
  claim every fate in result {
    if fate.stained_by is some(owner) {
      any upper in lines {
        upper.from.owner == owner and upper.load.washing.dye == :red and drips_on(upper, fate.line)
      }
    }
  }

  washes = washes_of(lines)
  spells = drying.schedule(washes)
  proof wet_lines_have_circles(lines, washes, spells)
  var fates = List<Fate>()
  for i, line in lines {
    invariant every j, fate in fates {
      fate.line == lines[j]
        and fate.spell == spells[j]
        and fate.stained_by == stainer_of(lines[j], lines)
        and is_circle_of(lines, j, fate.circle)
        and fate.circle.is_empty() == not holds_up(lines, j, j)
    }

    proof circles_come_round(lines, washes, i)

    circle = if spells[i] is none { circle_of(lines, washes, i) } else { [] }
    fates.push(Fate { line, spell: spells[i], circle, stained_by: stainer_of(line, lines) })
  }

  fates
}

// Whether the washes have these lines' drying times, and say just who drips on whom.
spec fn describes(washes: [Wash], lines: [Line]) -> Bool {
  washes.size == lines.size and every i, wash in washes {
    wash.minutes == lines[i].load.minutes
      and (every j in wash.above { j < lines.size and drips_on(lines[j], lines[i]) })
      and every j, upper in lines {
        if drips_on(upper, lines[i]) { wash.above.has(j) }
      }
  }
}

fn washes_of(lines: [Line]) -> List<Wash> {
  claim describes(result, lines)

  lines.map(line => Wash { minutes: line.load.minutes, above: lines_above(line, lines) })
}

fn lines_above(lower: Line, lines: [Line]) -> List<Size> {
  claim every i in result { i < lines.size and drips_on(lines[i], lower) }
  claim every i, upper in lines {
    if drips_on(upper, lower) { result.has(i) }
  }

  var above = List<Size>()
  for i, upper in lines {
    if drips_on(upper, lower) { above.push(i) }
  }

  above
}

fn circle_of(lines: [Line], washes: [Wash], load: Size) -> List<Neighbor> {
  proved require describes(washes, lines) and load < lines.size
  claim is_circle_of(lines, load, result)
  claim result.is_empty() == not holds_up(lines, load, load)

  proof washes_have_the_same_chains(lines, washes)
  proof circles_come_round(lines, washes, load)
  drying.circle_of(washes, load).map(i => lines[i].owner())
}

fn stainer_of(lower: Line, lines: [Line]) -> Neighbor? {
  claim (result is not none) == any upper in lines { stains(upper, lower) }
  claim if result is some(owner) {
    any upper in lines { upper.from.owner == owner and stains(upper, lower) }
  }

  lines.first_where(upper => stains(upper, lower))?.owner()
}

pub fn Fate.owner(self) -> Neighbor { @line.owner() }

pub fn Fate.is_dry_by(self, minute: Int) -> Bool {
  claim result == (@spell is some(spell) and minute >= spell.finish)

  @spell is some(spell) and spell.finish <= minute
}

// Whether the load is dripped on for longer than its owner will stand.
pub fn Fate.is_cross(self) -> Bool {
  claim result
    == (@line.load.patience is some(limit) and not (@spell is some(spell) and spell.start <= limit))

  patience = @line.load.patience else return false
  spell = @spell else return true
  spell.start > patience
}

// When the last load is dry. It's none if one never is.
pub fn last_finish(fates: [Fate]) -> Int? {
  claim (result is none) == any fate in fates { fate.spell is none }
  claim if result is some(minute) {
    every fate in fates { fate.is_dry_by(minute) }
  }

  claim if result is some(minute) {
    minute == 0 or any fate in fates { fate.spell?.finish == minute }
  }

  var last = 0
  for fate in fates { last = max(last, (try fate.spell).finish) }

  last
}

// The loads that start drying just as this one finishes.
pub fn waiting_for(upper: Fate, fates: [Fate]) -> List<Fate> {
  claim every fate in result { fates.has(fate) }
  claim every fate in fates {
    result.has(fate)
      == (fate.spell is some(spell)
        and spell.waited_for is some(last)
        and fates.get(last) is some(theirs)
        and theirs.line.from.owner == upper.line.from.owner)
  }

  fates.filter(
    fate => fate.spell?.waited_for is some(last) and fates[last].owner() == upper.owner()
  )
}

// The loads that this one waits forever for: those that drip right on it, and never dry.
pub fn stuck_under(lower: Fate, fates: [Fate]) -> List<Fate> {
  claim every upper: Fate {
    result.has(upper)
      == (fates.has(upper) and upper.spell is none and drips_on(upper.line, lower.line))
  }

  claim result.is_empty()
    == not any upper in fates { upper.spell is none and drips_on(upper.line, lower.line) }

  fates.filter(upper => upper.spell is none and drips_on(upper.line, lower.line))
}

// A load that never dries always has someone to name, and one that dries never has.
pub proof fn only_wet_loads_are_stuck(lines: [Line], at: Size) {
  require at < lines.size

  spec fates = forecast(lines)

  claim stuck_under(fates[at], fates).is_empty() == (fates[at].spell is not none)
}

// Whether each line that's in both lists is dry at the same time in both, or else in neither.
pub spec fn have_same_times(these: [Line], those: [Line]) -> Bool {
  every mine in forecast(these) {
    every theirs in forecast(those) {
      if mine.line == theirs.line { mine.spell?.finish == theirs.spell?.finish }
    }
  }
}

// The times don't depend on the order in which the lines went up.
pub proof fn order_changes_no_time(these: [Line], those: [Line]) {
  require forecast(these) returns _ and forecast(those) returns _
  require every line: Line { these.has(line) == those.has(line) }
  claim have_same_times(these, those)

  spec mine = forecast(these)
  spec theirs = forecast(those)
  prove are_on_time(mine)
  prove are_on_time(theirs)
  prove every a in mine {
    any b in theirs { a.line == b.line }
  }

  prove every b in theirs {
    any a in mine { a.line == b.line }
  }

  prove every i in 0..mine.size {
    every j in 0..theirs.size {
      if mine[i].line == theirs[j].line { mine[i].spell?.finish == theirs[j].spell?.finish }
    }
  } by {
    if mine[i].line == theirs[j].line {
      if mine[i].spell is some(spell) { dries_alike(mine, theirs, i, j, spell.finish) }
      if theirs[j].spell is some(spell) { dries_alike(theirs, mine, j, i, spell.finish) }
    }
  }
}
