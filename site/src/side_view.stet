// Which line is shown from the side. profile.stet draws it.
import ./game
import ./hand
import ./stillness
import ./valley { Line, Neighbor }

// The household whose line was last tied or pointed at.
pub var last_watched: Neighbor? = none

pub fn watch(owner: Neighbor) { @last_watched = owner }

pub live watched = line_to_watch()

// The lines that may cross it. A shift can bend two at once.
pub live lines_in_view = if hand.trial_shift is some(shift) {
  shift.outcome(game.rigging.lines)
} else {
  game.rigging.lines
}

// A line that's being tried comes first, then the one last watched, and then the newest.
fn line_to_watch() -> Line? {
  match hand.trial {
    some(:allowed(line, _)) | some(:refused(some(line), _)) => return line
    else => {}
  }

  lines = game.rigging.lines
  lines.first_where(line => line.owner() == stillness.preview.last_watched) else try lines.last()
}
