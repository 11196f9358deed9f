// The clothes pegs that an afternoon earns.
import ./afternoon
import ./game
import ./hand
import ./score { Pegs }
import ./words

table verdict(pegs: Pegs) -> Str {
  0 => "An unhappy valley"
  1 => "Dry, but rather pink"
  2 => "A good drying day"
  3 => "A perfect wash day"
}

view Peg(is_earned: Bool) {
  <svg class="peg" class.earned={is_earned} viewBox="0 0 14 26" aria-hidden="true">
    <path d="M 1.5 1.5 L 4.5 1 L 7 12 L 7 24 L 4 25 L 3 14 Z M 12.5 1.5 L 9.5 1 L 7 12 L 7 24 L 10 25 L 11 14 Z"/>
    <circle cx="7" cy="13" r="2.6"/>
  </svg>
}

pub view Row(pegs: Pegs) {
  <span class="pegs" role="img" aria-label="{pegs} of 3 pegs">
    for i in 0..3 { <Peg is_earned={i < pegs}/> }
  </span>
}

// Each goal lights up as soon as the lines are on course for it.
pub view Goals() {
  live pegs = score.pegs_for(game.valley, hand.fates)
  live has_tempers = game.valley.homes.any(home => home.load?.patience is not none)

  <ol class="goals" aria-label="Goals">
    <Goal is_met={@pegs >= 1}>
      "All dry by sunset at {words.clock(game.valley.sunset)}"
      if @has_tempers { ", with nobody cross" }
    </Goal>
    <Goal is_met={@pegs >= 2}>"And no whites turned pink"</Goal>
    <Goal is_met={@pegs >= 3}>
      "And all in by {words.clock(game.valley.best)}, the best there is"
    </Goal>
  </ol>
}

view Goal(is_met: Bool, children: view()) {
  <li class.met={is_met}>
    <Peg is_earned={is_met}/>
    <span>children()</span>
    if is_met and not afternoon.is_over { <small>"on course"</small> }
  </li>
}

pub view Verdict(pegs: Pegs) {
  <div class="verdict panel">
    <Row pegs={pegs}/>
    <h3>{verdict(pegs)}</h3>
  </div>
}
