// The valley that's being played, and the lines that are up in it.
import ./afternoon
import ./forecast { forecast }
import ./hand
import ./rigging { Rigging }
import ./saved
import ./score
import ./valley { Neighbor }
import ./valleys { ValleyNumber }

pub var number = saved.last_played
pub live valley = valleys.numbered(@number)

// Saved lines are hung again by the rules, so nothing that's stored can break them.
pub live rigging = Rigging.of(@valley, saved.lines_in(@number) else @valley.opening)
pub live fates = forecast(@rigging.lines)
pub live pegs = score.pegs_for(@valley, @fates)

// The neighbors whose washing is still in its basket.
pub live waiting = @valley.washers().filter(owner => @rigging.line_of(owner) is none)

pub fn go_to(next: ValleyNumber) {
  settle()
  @number = next
  saved.visit(next)
}

// Ends whatever was going on, before the lines change under it.
pub fn settle() {
  hand.let_go()
  afternoon.leave()
}

pub fn restring(next: Rigging) {
  settle()
  saved.keep(@number, next.knots())
}

pub fn take_down(owner: Neighbor) {
  var next = copy @rigging
  next.take_down(owner)
  restring(next)
}

pub fn award_pegs() { saved.keep(@number, @rigging.knots(), pegs: @pegs) }
