// The top of the page: its title, its buttons, and word of a damaged save.
import icons { Icon }
import ./atlas
import ./game
import ./help
import ./saved

pub view Toolbar() {
  var shows_atlas = false
  var shows_help = false

  <header>
    <img src="/icon.svg" alt=""/>
    <h1>"Laundry Over the Valley"</h1>
    if saved.is_damaged {
      <p class="alert warning" role="alert">"Some of your saved progress couldn't be read."</p>
    }
    <nav aria-label="Game">
      <button
        class="ghost icon"
        aria-label="Undo"
        data-tip="Undo"
        disabled={not game.history.can_undo()}
        on.click={game.undo_change()}
      >
        <Icon name={icons.undo_2}/>
      </button>
      <button
        class="ghost icon"
        aria-label="Redo"
        data-tip="Redo"
        disabled={not game.history.can_redo()}
        on.click={game.redo_change()}
      >
        <Icon name={icons.redo_2}/>
      </button>
      <button
        class="ghost icon"
        aria-label="Start over"
        data-tip="Start over"
        disabled={game.is_untouched}
        on.click={game.start_over()}
      >
        <Icon name={icons.rotate_ccw}/>
      </button>
      <button class="ghost" on.click={game.ask_for_hint()}>
        <Icon name={icons.lightbulb}/>"Hint"
      </button>
      <button class="ghost" on.click={@shows_atlas = true}>
        <Icon name={icons.mountain_snow}/>"Valleys"
      </button>
      <button
        class="ghost icon"
        aria-label="How to play"
        data-tip="How to play"
        on.click={@shows_help = true}
      >
        <Icon name={icons.circle_question_mark}/>
      </button>
    </nav>
  </header>
  if @shows_atlas { <atlas.Atlas on.close={@shows_atlas = false}/> }
  if @shows_help { <help.Help on.close={@shows_help = false}/> }
}
