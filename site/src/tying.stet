// The steps that a player can try: joining two hooks, putting a line back, and shifting a trinket.
import ./forecast { forecast, have_same_times }
import ./rigging { Refusal, Rigging, Shift, Snag }
import ./valley { Hook, Line, Valley }

// `allowed` has the rigging with the line up. A refusal has no line if there's no washing for one.
pub type Attempt = allowed(line: Line, rigging: Rigging) | refused(line: Line?, why: Reason)

// Which step was refused, and by what rule. refusals.stet puts it into words.
pub type Reason = no_washing | hanging(Line, Refusal) | putting_back(Line, Refusal) | shifting(Snag)

// A rope is held fast at the hook that was picked. But picking either end of a line that's up holds
// it at its own home, so that the far end moves.
pub fn anchor_for(rigging: Rigging, picked: Hook) -> Hook {
  claim result == picked or any line in rigging.lines { line.from == result and line.to == picked }
  claim if any line in rigging.lines { line.to == picked } {
    any line in rigging.lines { line.from == result }
  }

  rigging.line_on(picked)?.from else picked
}

// Taking a line that's up to a hook at its own home moves its near end there. Otherwise the line
// joins the two hooks, and runs from the anchor if that home has washing.
spec fn is_meant(valley: Valley, rigging: Rigging, anchor: Hook, target: Hook, line: Line) -> Bool {
  if rigging.line_on(anchor) is some(held) and held.from.owner == target.owner {
    return line.load == held.load and line.from == target and line.to == held.to
  }

  ends = if valley.has_washing(anchor.owner) { (anchor, target) } else { (target, anchor) }
  (line.from, line.to) == ends and valley.has_load(line.from.owner, line.load)
}

pub fn attempt(valley: Valley, rigging: Rigging, anchor: Hook, target: Hook) -> Attempt {
  // A gesture between two of the valley's hooks only hangs a home's own load between its hooks.
  claim if rigging.belongs_in(valley) and valley.has_hook(anchor) and valley.has_hook(target) {
    if result is :allowed(line, next) { valley.has_line(line) and next.belongs_in(valley) }
  }

  // However a household's line is restrung, it keeps what it holds, and gains nothing.
  claim if result is :allowed(line, _) | :refused(some(line), _) {
    line.trinket == rigging.line_of(line.from.owner)?.trinket
  }

  // It hangs the line that was meant whenever the rules allow, and leaves the neighbors' alone.
  claim match result {
    :allowed(line, next) => is_meant(valley, rigging, anchor, target, line)
      and rigging.allows(line)
      and next.lines == rigging.lines.filter(other => other.from.owner != line.from.owner) + [line]
    :refused(some(line), _) =>
      is_meant(valley, rigging, anchor, target, line) and not rigging.allows(line)
    :refused(none, _) =>
      not valley.has_washing(anchor.owner) and not valley.has_washing(target.owner)
  }

  joined = line_between(valley, rigging, anchor, target) else return :refused(none, :no_washing)

  line = joined.holding(rigging.line_of(joined.owner())?.trinket)
  var next = rigging
  next.hang(line) catch refusal { return :refused(line, :hanging(line, refusal)) }
  :allowed(line, next)
}

// A line takes the washing of the home where it was begun, or else that of the other end.
fn line_between(valley: Valley, rigging: Rigging, anchor: Hook, target: Hook) -> Line? {
  if rigging.line_on(anchor) is some(line) and target.owner == line.owner() {
    return Line { ..line, from: target }
  }

  if valley.line(anchor, target) is some(line) { line } else { valley.line(target, anchor) }
}

// The other lines may have changed since this one came down, and none of them gives way to it.
pub fn attempt_put_back(rigging: Rigging, line: Line) -> Attempt {
  claim match result {
    :allowed(hung, next) => rigging.allows(line)
      and hung == line
      and next.lines == rigging.lines.filter(other => other.from.owner != line.from.owner) + [line]
      and next.offers == rigging.offers
    :refused(_, why) => not rigging.allows(line) and why is :putting_back(it, _) and it == line
  }

  // No other household's line is taken down, moved, bent or straightened.
  claim if result is :allowed(_, next) {
    every other: Line {
      other.from.owner == line.from.owner or next.lines.has(other) == rigging.lines.has(other)
    }
  }

  var next = rigging
  next.hang(line) catch refusal { return :refused(line, :putting_back(line, refusal)) }
  :allowed(line, next)
}

// A line that's put straight back is never refused, and leaves every line, balloon, stone and time
// as it was. `down` is what `Rigging.take_down` leaves.
pub proof fn goes_straight_back(before: Rigging, line: Line, down: Rigging) {
  require before.lines.has(line) and down.offers == before.offers
  require down.lines == before.lines.filter(other => other.from.owner != line.from.owner)

  claim attempt_put_back(down, line) is :allowed(_, after)
    and after.offers == before.offers
    and every it: Line { after.lines.has(it) == before.lines.has(it) }

  claim if attempt_put_back(down, line) is :allowed(_, after)
      and forecast(before.lines) returns _
      and forecast(after.lines) returns _ {
    have_same_times(before.lines, after.lines)
  }

  rigging.a_line_leaves_room_for_itself(before, line, down)
  if attempt_put_back(down, line) is :allowed(_, after)
      and forecast(before.lines) returns _
      and forecast(after.lines) returns _ {
    forecast.order_changes_no_time(before.lines, after.lines)
  }
}

// The attempt's line is the one to look at: where the trinket goes, or else where it was, or the
// one that's the reason for a refusal.
pub fn attempt_shift(rigging: Rigging, shift: Shift) -> Attempt {
  require shift.from is not none or shift.to is not none
  claim match result {
    :allowed(_, next) => rigging.permits(shift)
      and next.lines == shift.outcome(rigging.lines)
      and next.offers == rigging.offers
    :refused(_, _) => not rigging.permits(shift)
  }

  var next = rigging
  next.shift(shift) catch snag {
    return match snag {
      :holds_one(line, _) | :would_touch(line, _) => :refused(line, :shifting(snag))
      :not_there | :no_line => :refused(none, :shifting(snag))
    }
  }

  owner = if shift.to is none { shift.from } else { shift.to }
  line = next.lines.first_where(it => it.owner() == owner) else panic("a shift changes a line")
  :allowed(line, next)
}
