// The lines that are up, and the rules for putting up another and for bending them.
part proofs/rigging

import ./geometry { meet, meeting, would_touch }
import ./valley { Hook, Knots, Line, Neighbor, Trinket, Valley }

pub type Refusal = same_home | too_short | none_to_spare | touches(Line)

// One step with a balloon or a stone. It leaves one household's line for another's, and either is
// none for the stall, where those that are free wait.
pub data Shift { trinket: Trinket, from: Neighbor? = none, to: Neighbor? = none }

// Why a shift is refused. Lines that would touch are given as they would be.
pub type Snag = not_there | no_line | holds_one(Line, Trinket) | would_touch(Line, Line)

// Other files can't write `lines`, so every rigging on the page keeps these rules.
pub type Rigging { pub readonly lines: List<Line>, pub readonly offers: List<Trinket> }
  // Each line goes to another home, and is long enough for its load.
  claim every line in @lines { line.from.owner != line.to.owner and is_long_enough(line) }
  // No household has two lines, and no two lines touch.
  claim every i, a in @lines {
    every j, b in @lines {
      i == j or (a.from.owner != b.from.owner and not would_touch(a.span(), b.span()))
    }
  }
  // No more balloons or stones are out than are offered.
  claim every kind: Trinket {
    @lines.count(line => line.trinket == kind) <= @offers.count(it => it == kind)
  }

// A line's length is measured along its slope.
fn is_long_enough(line: Line) -> Bool {
  claim result == (line.load.length * line.load.length <= squared_distance(line.from, line.to))

  line.span().squared_length() >= line.load.length * line.load.length
}

spec fn squared_distance(a: Hook, b: Hook) -> Int {
  (a.at.x - b.at.x) * (a.at.x - b.at.x)
    + (a.at.y - b.at.y) * (a.at.y - b.at.y)
    + (a.at.height - b.at.height) * (a.at.height - b.at.height)
}

pub fn touch(a: Line, b: Line) -> Bool {
  claim result == would_touch(a.span(), b.span())
  claim result == would_touch(b.span(), a.span())

  proof geometry.meeting_is_exact(a.span(), b.span())
  proof geometry.meeting_is_exact(b.span(), a.span())
  meeting(a.span(), b.span()) == :touching
}

pub fn Rigging.new(offers: [Trinket] = []) -> Rigging { Rigging { lines: [], offers } }

// Whether each line joins two of the valley's hooks, and carries its own home's load, and
// what there is to tie on is just what the valley offers.
pub spec fn Rigging.belongs_in(self, valley: Valley) -> Bool {
  @offers == valley.offers and every line in @lines { valley.has_line(line) }
}

// Puts up each of these lines that the valley and the rules allow.
pub fn Rigging.of(valley: Valley, saved: [Knots]) -> Rigging {
  // Whatever has been saved, the lines that come of it are this valley's, and were asked for.
  claim result.belongs_in(valley)
  claim every line in result.lines { saved.has(line.knots()) }

  // Lines that were up come back from their save just as they were.
  claim every before: Rigging {
    if before.belongs_in(valley) and before.is_saved_as(saved) { result.lines == before.lines }
  }

  var rigging = Rigging(offers: valley.offers)
  for at, knots in saved {
    invariant every before: Rigging {
      if before.belongs_in(valley) and before.is_saved_as(saved) {
        rigging.lines == before.lines[..at]
      }
    }

    line = valley.line_at(knots) else continue
    rigging.hang(line) catch _ { continue }
  }

  rigging
}

spec fn Rigging.is_saved_as(self, saved: [Knots]) -> Bool {
  saved.size == @lines.size and every i, line in @lines {
    saved[i].from == line.from.at.height
      and saved[i].to == line.to.at.height
      and saved[i].trinket == line.trinket
  }
}

pub fn Rigging.knots(self) -> List<Knots> {
  claim @is_saved_as(result)

  @lines.map(line => line.knots())
}

pub fn Rigging.line_of(self, owner: Neighbor) -> Line? {
  claim every line: Line {
    (result == line) == (@lines.has(line) and line.from.owner == owner)
  }

  @lines.first_where(line => line.owner() == owner)
}

pub fn Rigging.line_on(self, hook: Hook) -> Line? {
  claim if result is some(line) { @lines.has(line) and (line.from == hook or line.to == hook) }
  claim if result is none {
    every line in @lines { line.from != hook and line.to != hook }
  }

  @lines.first_where(line => line.uses(hook))
}

// How many of this kind are on no line.
pub fn Rigging.free(self, kind: Trinket) -> Int {
  claim result >= 0
    and result + @lines.count(line => line.trinket == kind) == @offers.count(it => it == kind)

  @offers.count(it => it == kind) - @lines.count(line => line.trinket == kind)
}

// Whether the neighbors' lines leave enough for whatever this one holds.
fn Rigging.can_spare(self, line: Line) -> Bool {
  kind = line.trinket else return true
  @lines.count(other => other.from.owner != line.from.owner and other.trinket == kind)
    < @offers.count(it => it == kind)
}

// Whether the line goes to another home, is long enough, holds nothing that can't be spared, and
// would touch nobody else's.
pub spec fn Rigging.allows(self, line: Line) -> Bool {
  line.from.owner != line.to.owner
    and is_long_enough(line)
    and @can_spare(line)
    and every other in @lines {
      other.from.owner == line.from.owner or not would_touch(line.span(), other.span())
    }
}

// Puts up a line, in place of any that its household already has.
pub fn Rigging.hang(edit self, line: Line) fails Refusal {
  claim succeeds == (old self).allows(line)
  claim if fails { identical(self, old self) }
  claim @offers == old @offers
  claim if succeeds {
    @lines == (old @lines).filter(other => other.from.owner != line.from.owner) + [line]
  }

  // The reason that's given is true. So a line is never refused for one that it doesn't even meet.
  claim if fails :same_home { line.from.owner == line.to.owner }
  claim if fails :too_short { not is_long_enough(line) }
  claim if fails :none_to_spare { not @can_spare(line) }
  claim if fails :touches(other) {
    @lines.has(other)
      and other.from.owner != line.from.owner
      and meet(line.span(), other.span())
      and would_touch(line.span(), other.span())
  }

  if line.from.owner == line.to.owner { fail Refusal.same_home }
  if not is_long_enough(line) { fail Refusal.too_short }
  if not @can_spare(line) { fail Refusal.none_to_spare }
  for other in @lines {
    if other.owner() != line.owner() and touch(line, other) { fail Refusal.touches(other) }
  }

  @take_down(line.owner())
  @lines.push(line)
}

// The rigging as it would be with this line up, or none if the line would be refused.
pub fn Rigging.having(self, line: Line) -> Rigging? {
  claim (result is not none) == @allows(line)
  claim if result is some(next) {
    next.offers == @offers
      and next.lines == @lines.filter(other => other.from.owner != line.from.owner) + [line]
  }

  var next = self
  next.hang(line) catch _ { return none }
  next
}

pub fn Rigging.take_down(edit self, owner: Neighbor) {
  claim @lines == (old @lines).filter(line => line.from.owner != owner)
  claim @offers == old @offers

  @lines.retain(line => line.from.owner != owner)
}

// The lines as the shift would leave them, whether or not it's allowed.
pub fn Shift.outcome(self, lines: [Line]) -> List<Line> {
  claim result.size == lines.size and every i, line in lines {
    result[i]
      == if @to == line.from.owner {
        Line { ..line, trinket: @trinket }
      } else if @from == line.from.owner {
        Line { ..line, trinket: none }
      } else {
        line
      }
  }

  lines.map(line => if @to == line.owner() {
    line.holding(@trinket)
  } else if @from == line.owner() {
    line.holding(none)
  } else {
    line
  })
}

// Whether the trinket is where the shift would take it from.
fn Rigging.can_supply(self, shift: Shift) -> Bool {
  claim result
    == if shift.from is none {
      @lines.count(line => line.trinket == shift.trinket) < @offers.count(it => it == shift.trinket)
    } else {
      any line in @lines {
        shift.from == line.from.owner and line.trinket == shift.trinket
      }
    }

  owner = shift.from else return @free(shift.trinket) > 0
  @line_of(owner)?.trinket == shift.trinket
}

// Whether the trinket is there to be taken, any line that it goes to is up and holds nothing, and
// no two lines would touch once it's there. How it gets there doesn't count.
pub spec fn Rigging.permits(self, shift: Shift) -> Bool {
  @can_supply(shift)
    and (shift.to is none
      or any line in @lines { shift.to == line.from.owner and line.trinket is none })
    and are_apart(shift.outcome(@lines))
}

spec fn are_apart(lines: [Line]) -> Bool {
  every a in lines {
    every b in lines {
      a.from.owner == b.from.owner or not would_touch(a.span(), b.span())
    }
  }
}

fn first_touch(lines: [Line]) -> (Line, Line)? {
  claim (result is none) == are_apart(lines)
  claim if result is some((a, b)) {
    lines.has(a) and lines.has(b) and a.from.owner != b.from.owner and touch(a, b)
  }

  for a in lines {
    if lines.first_where(b => a.owner() != b.owner() and touch(a, b)) is some(b) { return (a, b) }
  }

  none
}

pub fn Rigging.shift(edit self, shift: Shift) fails Snag {
  claim succeeds == (old self).permits(shift)
  claim if fails { identical(self, old self) }
  claim if succeeds {
    @lines == shift.outcome(old @lines) and @offers == old @offers
  }

  // The reason that's given is true.
  claim if fails :holds_one(line, held) {
    @lines.has(line) and shift.to == line.from.owner and line.trinket == held
  }

  claim if fails :would_touch(a, b) {
    shift.outcome(@lines).has(a)
      and shift.outcome(@lines).has(b)
      and a.from.owner != b.from.owner
      and would_touch(a.span(), b.span())
  }

  if not @can_supply(shift) { fail Snag.not_there }
  if shift.to is some(owner) {
    target = @line_of(owner) else fail Snag.no_line
    if target.trinket is some(held) { fail Snag.holds_one(target, held) }
  }

  after = shift.outcome(@lines)
  if first_touch(after) is some((a, b)) {
    is_shifted = shift.from == a.owner() or shift.to == a.owner()
    fail if is_shifted { Snag.would_touch(a, b) } else { Snag.would_touch(b, a) }
  }

  prove every kind: Trinket {
    after.count(line => line.trinket == kind) <= @offers.count(it => it == kind)
  } by {
    shifts_add_nothing(self, shift, kind)
  }

  @lines = after
}

// The rigging as it would be after this shift, or none if the shift would be refused.
pub fn Rigging.shifted(self, shift: Shift) -> Rigging? {
  claim (result is not none) == @permits(shift)
  claim if result is some(next) {
    next.lines == shift.outcome(@lines) and next.offers == @offers
  }

  var next = self
  next.shift(shift) catch _ { return none }
  next
}

// Whatever else is up, two lines never share a hook.
pub proof fn a_hook_holds_one_line(a: Line, b: Line, hook: Hook) {
  require a.uses(hook) and b.uses(hook)
  claim would_touch(a.span(), b.span())

  prove touch(a, b)
}

// Taking a line down frees its hooks, its place and whatever it held.
pub proof fn a_line_leaves_room_for_itself(before: Rigging, line: Line, down: Rigging) {
  require before.lines.has(line) and down.offers == before.offers
  require down.lines == before.lines.filter(other => other.from.owner != line.from.owner)
  claim down.allows(line)

  prove down.can_spare(line)
}

// At any place where two lines that are up pass each other, there's room for washing between them.
pub proof fn lines_keep_their_distance(rigging: Rigging, i: Size, j: Size, spot: geometry.Spot) {
  require i < rigging.lines.size and j < rigging.lines.size and i != j

  spec a = rigging.lines[i].span()
  spec b = rigging.lines[j].span()
  spec swapped = geometry.Spot { first: spot.second, second: spot.first, parts: spot.parts }

  require geometry.is_shared(a, b, spot)

  claim geometry.clears(a, b, spot) or geometry.clears(b, a, swapped)

  prove not would_touch(a, b)
}
