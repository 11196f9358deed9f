// The buttons that run the afternoon.
import icons { Icon }
import ./afternoon
import ./game
import ./hand
import ./valleys
import ./words

pub fn play_or_pause() {
  hand.let_go()
  if afternoon.is_playing { afternoon.pause() } else { afternoon.play() }
}

// One button starts, pauses and replays, so that the focus can stay on it throughout.
pub view Controls() {
  <div class="controls">
    <button
      class.primary={afternoon.minute is none}
      disabled={not game.waiting.is_empty()}
      on.click={play_or_pause()}
    >
      <Icon name={if afternoon.is_playing { icons.pause } else { icons.play }}/>
      {play_label()}
    </button>
    if afternoon.minute is not none {
      if not afternoon.is_over {
        <button on.click={afternoon.wind_to(game.valley.sunset)}>"Skip to sunset"</button>
      }
      <button class.primary={afternoon.is_over and game.pegs == 0} on.click={afternoon.leave()}>
        "Restring"
      </button>
      if afternoon.is_over and game.pegs > 0 and valleys.after(game.number) is some(next) {
        <button class="primary" on.click={game.go_to(next)}>
          "Next valley"<Icon name={icons.arrow_right}/>
        </button>
      }
    }
  </div>
}

fn play_label() -> Text {
  if not game.waiting.is_empty() {
    return "{game.waiting.size.with_noun("load", "loads")} still to hang"
  }

  if afternoon.minute is none { return "Start the afternoon" }
  if afternoon.is_playing { "Pause" } else if afternoon.is_over { "Replay" } else { "Go on" }
}

pub view Clock(minute: Int) {
  <div class="clock">
    <time>{words.clock(minute)}</time>
    <input
      type="range"
      aria-label="Time of day"
      aria-valuetext={words.clock(minute)}
      min="0"
      max={game.valley.sunset}
      value={minute}
      on.input={afternoon.wind_to(value)}
    />
  </div>
}
