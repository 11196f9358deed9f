import widgets/tooltips
import ./advice
import ./afternoon
import ./board
import ./chain
import ./controls
import ./game
import ./keys
import ./legend
import ./pegs
import ./profile
import ./side_view
import ./stillness
import ./timeline
import ./times
import ./toolbar
import ./valleys

view Page() {
  <main
    class="page light"
    class.fair={not game.valley.offers.is_empty()}
    on.keydown={keys.press(event)}
    on.pointerdown={stillness.keep_page_still(event)}
  >
    <toolbar.Toolbar/>
    <div class="column">
      <board.Board/>
      <times.Times/>
      <Strip/>
    </div>
    <div class="column">
      <section class="list-panel panel">
        <hgroup>
          <h2>"{valleys.label(game.number)}. {game.valley.name}"</h2>
          <p class="story">{game.valley.story}</p>
        </hgroup>
        <div class="loads">
          <timeline.Timeline/>
          <legend.Legend/>
        </div>
      </section>
      <section class="goals-panel panel">
        <pegs.Goals/>
        <controls.Controls/>
      </section>
    </div>
    <tooltips.Tooltips/>
  </main>
}

// The panel below the map.
view Strip() {
  <section class="strip panel" class.playing={afternoon.minute is not none}>
    if afternoon.minute is some(minute) { <controls.Clock minute={minute}/> }
    <advice.Sentence/>
    if afternoon.minute is some(minute) {
      <chain.Chains fates={game.fates} minute={minute}/>
    } else if side_view.watched is some(line) {
      <profile.Profile line={line} lines={side_view.lines_in_view}/>
    }
  </section>
}
