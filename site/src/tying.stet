// What the player means by joining two hooks, and what to tell them if it can't be done.
import ./geometry { clearance }
import ./rigging { Refusal, Rigging }
import ./valley { Hook, Line, Valley }
import ./words

// `allowed` has the rigging with the line up. A refusal has no line if there's no washing for one.
pub type Attempt = allowed(line: Line, rigging: Rigging) | refused(line: Line?, why: Text)

// A rope is held fast at the hook that was picked. But picking either end of a line that's up holds
// it at its own home, so that the far end moves.
pub fn anchor_for(rigging: Rigging, picked: Hook) -> Hook {
  rigging.line_on(picked)?.from else picked
}

pub fn attempt(valley: Valley, rigging: Rigging, anchor: Hook, target: Hook) -> Attempt {
  line = line_between(valley, rigging, anchor, target)
    else return :refused(none, "Neither end has any washing. Start from a home that has.")

  var next = rigging
  next.hang(line) catch refusal { return :refused(line, explain(refusal, line)) }
  :allowed(line, next)
}

// A line takes the washing of the home where it was begun, or else that of the other end.
fn line_between(valley: Valley, rigging: Rigging, anchor: Hook, target: Hook) -> Line? {
  if rigging.line_on(anchor) is some(line) and target.owner == line.owner() {
    return Line { ..line, from: target }
  }

  if valley.line(anchor, target) is some(line) { line } else { valley.line(target, anchor) }
}

fn explain(refusal: Refusal, line: Line) -> Text {
  match refusal {
    :same_home => "A line has to cross to another home."
    :too_short => "Too short: {words.laundry_on(line)} need {line.load.length} m, and this is {words.length(line)}."
    :touches(other) if other.uses(line.from) or other.uses(line.to) =>
      "That hook is taken by {other.owner().label}'s line."
    :touches(other) => "That would touch {other.owner().label}'s line. Lines need {clearance} m between them where they cross."
  }
}
