// What the player is told when a step is refused.
import ./geometry { clearance }
import ./rigging { Refusal, Rigging }
import ./tying { Reason }
import ./valley { Line, Trinket }
import ./words

const clearance_rule = "Lines need {clearance} m between them where they cross."

// `rigging` is the one that the step was tried on.
pub fn explain(reason: Reason, rigging: Rigging) -> Text {
  match reason {
    :no_washing => "Neither end has any washing. Start from a home that has."
    :hanging(line, refusal) => what_blocks(line, refusal, rigging, names_hook: false)
    :putting_back(line, refusal) => {
      why = what_blocks(line, refusal, rigging, names_hook: true)
      "{line.owner().label}'s line can't go back yet. {why}"
    }
    :shifting(:holds_one(line, held)) =>
      "{line.owner().label}'s line already has a {held.name}, and can only hold one."
    :shifting(:would_touch(a, b)) =>
      "{a.owner().label}'s line would touch {b.owner().label}'s. {clearance_rule}"
    :shifting(:not_there | :no_line) => "The lines have changed since that was picked up."
  }
}

// A hook that's taken only needs naming if the player didn't pick it.
fn what_blocks(line: Line, refusal: Refusal, rigging: Rigging, names_hook: Bool) -> Text {
  match refusal {
    :same_home => "A line has to cross to another home."
    :too_short => "Too short: {words.laundry_on(line)} need {line.load.length} m, and this is {words.length(line)}."
    :none_to_spare => who_has(line.trinket else panic("a bare line needs nothing spared"), rigging)
    :touches(other) => {
      taken = [line.from, line.to].first_where(hook => other.uses(hook))
        else return "That would touch {other.owner().label}'s line. {clearance_rule}"

      which: Text = if names_hook { "The hook at {taken.at.height} m" } else { "That hook" }
      "{which} is taken by {other.owner().label}'s line."
    }
  }
}

fn who_has(kind: Trinket, rigging: Rigging) -> Text {
  holders = rigging.lines.filter(it => it.trinket == kind).map(it => "{it.owner().label}'s")
  if holders.size == 1 {
    "The {kind.name} is on {holders[0]} line."
  } else {
    "The {kind.name}s are on {words.listed(holders)} lines."
  }
}
