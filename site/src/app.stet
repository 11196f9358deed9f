import ./board
import ./game

view Page() {
  <main class="page light">
    <header>
      <img src="/icon.svg" alt=""/>
      <h1>"Laundry Over the Valley"</h1>
    </header>
    <div class="map"><board.Board/></div>
    <section class="side panel">
      <div>
        <h2>{game.valley.name}</h2>
        <p class="story">{game.valley.story}</p>
      </div>
    </section>
  </main>
}
