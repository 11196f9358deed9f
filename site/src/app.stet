import widgets/tooltips
import ./advice
import ./board
import ./game
import ./hand
import ./profile
import ./timeline

view Page() {
  <main class="page light" on.keydown.escape={hand.let_go()}>
    <header>
      <img src="/icon.svg" alt=""/>
      <h1>"Laundry Over the Valley"</h1>
    </header>
    <div class="map"><board.Board/></div>
    <section class="strip panel">
      <advice.Sentence/>
      if hand.watched is some(line) {
        <profile.Profile line={line} lines={game.rigging.lines}/>
      }
    </section>
    <section class="side panel">
      <div>
        <h2>{game.valley.name}</h2>
        <p class="story">{game.valley.story}</p>
      </div>
      <timeline.Timeline/>
    </section>
    <tooltips.Tooltips/>
  </main>
}
