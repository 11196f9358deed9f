// The dialog in which to choose a valley.
import icons { Icon }
import widgets/dialog
import ./game
import ./pegs
import ./saved
import ./scenery
import ./valleys { ValleyNumber }

pub view Atlas(on.close) {
  fn choose(number: ValleyNumber) {
    if number != game.number { game.go_to(number) }
    on.close()
  }

  <dialog.Dialog class="atlas" aria-label="Valleys" on.close={on.close()}>
    <header>
      <h2>"Valleys"</h2>
      <button class="ghost icon" aria-label="Close" on.click={on.close()}>
        <Icon name={icons.x}/>
      </button>
    </header>
    <div class="cards">
      for number in 1..=valleys.all.size { <Card number={number} on.choose={choose(number)}/> }
    </div>
  </dialog.Dialog>
}

view Card(number: ValleyNumber, on.choose) {
  live valley = valleys.numbered(number)

  <button
    class="valley-card plain"
    aria-label={@valley.name}
    aria-description="{saved.pegs_in(number)} of 3 pegs"
    aria-current={number == game.number}
    on.click={on.choose()}
  >
    <scenery.Land homes={@valley.homes}/>
    <span class="caption">
      <span>"{number}. {@valley.name}"</span><pegs.Row pegs={saved.pegs_in(number)}/>
    </span>
  </button>
}
