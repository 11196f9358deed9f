// The clock that plays the afternoon out, from noon to sunset.
import ./diary
import ./game
import ./stillness

// Minutes of the afternoon that pass in a second. The clock hurries once nothing more will happen.
const usual_pace = 20.0
const hurried_pace = 100.0

// It's none while the player is stringing lines.
pub var minute: Int? = none
pub var is_playing = false

// An afternoon only goes on between noon and sunset, with all the washing out.
tested claim if @minute is some(now) { 0 <= now <= game.valley.sunset and game.waiting.is_empty() }
tested claim if @is_playing { @minute is not none }

// No hint is shown while an afternoon is on, however either of them began.
tested claim if @minute is not none { game.hint is none }

pub live is_over = @minute == game.valley.sunset

// How far the sun has gone, from 0 at noon to 1 at sunset.
pub live progress = F64(@minute else 0) / F64(game.valley.sunset)

live entries = diary.entries(game.fates)
pub live latest_news = @entries.last_where(entry => entry.minute <= (@minute else 0))?.text else ""

// This goes on from where the clock stopped, or else starts at noon.
pub fn play() {
  if not game.waiting.is_empty() { return }
  game.end_hint()
  if @minute is none or @is_over { @minute = 0 }
  @is_playing = true
}

pub fn pause() { @is_playing = false }

pub fn wind_to(time: Int) {
  @is_playing = false
  set_clock(time)
}

pub fn leave() { (@minute, @is_playing) = (none, false) }

fn set_clock(time: Int) {
  @minute = time.clamp(0, game.valley.sunset)
  if @is_over {
    @is_playing = false
    game.award_pegs()
  }
}

task run_clock {
  run while @is_playing

  var last_frame = await Window.next_frame()
  var exact = F64(@minute else 0)
  while @is_playing {
    now = await Window.next_frame()

    // The clock waits for a tap to end, since its news moves the buttons and sunset replaces them.
    pace = if stillness.is_page_still {
      0.0
    } else if @entries.all(entry => F64(entry.minute) + 20.0 < exact) {
      hurried_pace
    } else {
      usual_pace
    }

    // A hidden tab gets no frames, so a long gap counts as a short one.
    exact += min(now - last_frame, 250.0) / 1000.0 * pace
    last_frame = now
    set_clock(exact.floor().to_int_clamped())
  }
}
