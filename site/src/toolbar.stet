// The top of the page: its title, and its buttons.
import icons { Icon }
import ./atlas

pub view Toolbar() {
  var shows_atlas = false

  <header>
    <img src="/icon.svg" alt=""/>
    <h1>"Laundry Over the Valley"</h1>
    <nav aria-label="Game">
      <button on.click={@shows_atlas = true}><Icon name={icons.mountain_snow}/>"Valleys"</button>
    </nav>
  </header>
  if @shows_atlas { <atlas.Atlas on.close={@shows_atlas = false}/> }
}
