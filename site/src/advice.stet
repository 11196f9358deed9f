// The sentence below the map, which says what just happened or what to do next.
import ./afternoon
import ./diary
import ./game
import ./hand { Hold }
import ./hints { Hint }
import ./passes { height_at }
import ./refusals
import ./rigging { Shift }
import ./tying { Reason }
import ./valley { Hook, Line }
import ./words

data Advice { text: Text, is_warning: Bool = false }

live advice = what_to_say()

fn what_to_say() -> Advice {
  if afternoon.is_over {
    return Advice { text: diary.summary(game.fates, game.valley.sunset) }
  }

  if afternoon.minute is not none { return Advice { text: afternoon.latest_news } }

  match hand.trial {
    some(:refused(_, why)) => return refusal(why)
    some(:allowed(line, _)) if hand.carried is not none => return Advice {
      text: when_shifted(line),
    }
    some(:allowed(line, _)) => return Advice {
      text: "That's {words.length(line)} of line, enough for {words.laundry_on(line)}.",
    }
    none => {}
  }

  if hand.complaint is some(why) { return refusal(why) }
  if game.hint is some(hint) { return Advice { text: hint_text(hint) } }
  if hand.anchor is some(anchor) { return Advice { text: while_holding(anchor) } }
  if hand.carried is some(hold) { return Advice { text: while_carrying(hold) } }
  if game.fates.first_where(fate => not fate.circle.is_empty()) is some(fate) {
    text =
      "{words.names(fate.circle)} drip on each other in a circle, so their washing will never dry."
    return Advice { text, is_warning: true }
  }

  if game.waiting.is_empty() {
    return Advice {
      text: "Everything is out. Start the afternoon, or pick a line's hook to move it.",
    }
  }

  Advice {
    text: "Join a hook at a home with a basket to a hook across the valley. Drag, or pick one and then the other.",
  }
}

fn refusal(why: Reason) -> Advice {
  Advice { text: refusals.explain(why, game.rigging), is_warning: true }
}

fn hint_text(hint: Hint) -> Text {
  match hint {
    :hang(line) => "Try a line from {words.hook(line.from)} to {words.hook(line.to)}."
    :take_down(line) => "Try taking down {line.owner().label}'s line."
    :shift(Shift { trinket, from, to }) => match (from, to) {
      (some(giver), some(taker)) =>
        "Try moving the {trinket.name} from {giver.label}'s line to {taker.label}'s."
      (some(giver), none) => "Try taking the {trinket.name} off {giver.label}'s line."
      (none, some(taker)) => "Try tying a {trinket.name} to {taker.label}'s line."
      (none, none) => panic("a hint always changes something")
    }
    :perfect => "These lines can't be bettered. Start the afternoon!"
  }
}

fn while_holding(anchor: Hook) -> Text {
  load = game.valley.load_of(anchor.owner)
    else return "{anchor.owner.label} has no washing today. Take the line to someone who has."

  if game.valley.hooks().all(hook => hand.attempt_at(:hook(hook)) is not some(:allowed(_, _))) {
    return "No other hook will take {words.laundry(anchor.owner, load)} from here. Move another line, or try a different hook."
  }

  "{words.laundry(anchor.owner, load)} need {load.length} m of line. Pick a glowing hook."
}

fn when_shifted(line: Line) -> Text {
  trinket = line.trinket else return "That leaves {line.owner().label}'s line straight again."
  "The {trinket.name} takes the middle of {line.owner().label}'s line to {height_at(line, 1, 2)} m."
}

fn while_carrying(hold: Hold) -> Text {
  name = hold.trinket.name
  if game.rigging.lines.all(
    line => hand.attempt_at(:line(line.owner())) is not some(:allowed(_, _))
  ) {
    return if hold.from is none {
      "No line will take the {name} yet. Hang a line, or move one."
    } else {
      "No other line will take the {name}."
    }
  }

  "Pick a glowing line for the {name}, or either of its hooks."
}

pub view Sentence() {
  <p class="advice" class.warning={@advice.is_warning} role="status">{@advice.text}</p>
}
