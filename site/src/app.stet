import ./scenery
import ./valleys

view Page() {
  live valley = valleys.all[0]

  <main class="page light">
    <header>
      <img src="/icon.svg" alt=""/>
      <h1>"Laundry Over the Valley"</h1>
    </header>
    <div class="map"><scenery.Land homes={@valley.homes}/></div>
    <section class="side panel">
      <div>
        <h2>{@valley.name}</h2>
        <p class="story">{@valley.story}</p>
      </div>
    </section>
  </main>
}
