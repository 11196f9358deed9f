// The valley that's being played, and the lines that are up in it.
import ./afternoon
import ./forecast { forecast }
import ./rigging { Rigging }
import ./score
import ./valley { Neighbor }
import ./valleys

pub live valley = valleys.all[0]
pub var rigging = Rigging.of(@valley, @valley.opening)
pub live fates = forecast(@rigging.lines)
pub live pegs = score.pegs_for(@valley, @fates)

// The neighbors whose washing is still in its basket.
pub live waiting = @valley.washers().filter(owner => @rigging.line_of(owner) is none)

pub fn restring(next: Rigging) {
  afternoon.leave()
  @rigging = next
}

pub fn take_down(owner: Neighbor) {
  var next = copy @rigging
  next.take_down(owner)
  restring(next)
}
