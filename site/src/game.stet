// The valley that's being played, and the lines that are up in it.
import extra/undo { History }
import ./afternoon
import ./forecast { forecast }
import ./hand
import ./hints { Hint }
import ./last_lines { LastLines }
import ./rigging { Rigging }
import ./saved
import ./score
import ./trinkets
import ./valley { Knots, Neighbor }
import ./valleys { ValleyNumber }

pub var number = saved.valley_to_open
pub var history = History<List<Knots>>.new()
pub var last_lines = LastLines()
pub var hint: Hint? = none

pub live valley = valleys.numbered(@number)

// Saved lines are hung again by the rules, so nothing that's stored can break them.
pub live rigging = Rigging.of(@valley, saved.lines_in(@number) else @valley.opening)
pub live fates = forecast(@rigging.lines)
pub live tied = trinkets.placed(@rigging.lines, @valley.hooks())
pub live pegs = score.pegs_for(@valley, @fates)

// The neighbors whose washing is still in its basket.
pub live waiting = @valley.washers().filter(owner => @rigging.line_of(owner) is none)

pub live is_untouched = Set.of(@rigging.knots()) == Set.of(@valley.opening)

// The lines that the history leads up to. They're the ones that are up, unless another tab has just
// changed those.
var known_lines = Set.of(@rigging.knots())

pub fn go_to(next: ValleyNumber) {
  @number = next
  start_afresh()
  saved.visit(next)
}

// Another tab has saved something, which only matters here if it's a change to these lines.
pub fn notice_outside_change() {
  if Set.of(@rigging.knots()) != @known_lines { start_afresh() }
}

// Ends whatever was going on, before the lines change under it.
fn settle() {
  hand.let_go()
  afternoon.leave()
  end_hint()
}

// For when the lines are no longer the ones that the history leads up to.
fn start_afresh() {
  settle()
  @history.clear()
  @last_lines = LastLines()
  @known_lines = Set.of(@rigging.knots())
}

pub fn restring(next: Rigging) {
  settle()
  if Set.of(next.knots()) == Set.of(@rigging.knots()) { return }
  @history.record(@rigging.knots())
  put_up(next.knots())
}

pub fn start_over() { restring(Rigging.of(@valley, @valley.opening)) }

pub fn undo_change() {
  var knots = @rigging.knots()
  if @history.undo(edit knots) { go_back_to(knots) }
}

pub fn redo_change() {
  var knots = @rigging.knots()
  if @history.redo(edit knots) { go_back_to(knots) }
}

fn go_back_to(knots: List<Knots>) {
  settle()
  put_up(knots)
}

fn put_up(knots: List<Knots>) {
  @last_lines.remember(@rigging)
  saved.keep(@number, knots)
  @known_lines = Set.of(knots)
}

pub fn ask_for_hint() {
  settle()
  @hint = hints.next_step(@valley, @rigging)
}

pub fn end_hint() { @hint = none }

pub fn take_down(owner: Neighbor) {
  var next = copy @rigging
  next.take_down(owner)
  restring(next)
}

pub fn award_pegs() { saved.keep(@number, @rigging.knots(), pegs: @pegs) }
