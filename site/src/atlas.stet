// The dialog in which to choose a valley.
import icons { Icon }
import widgets/dialog
import ./game
import ./pegs
import ./saved
import ./scenery
import ./trinkets
import ./valleys { ValleyNumber }

pub view Atlas(on.close) {
  fn choose(number: ValleyNumber) {
    if number != game.number { game.go_to(number) } else { saved.visit(number) }
    on.close()
  }

  <dialog.Dialog class="atlas" aria-label="Valleys" on.close={on.close()}>
    <header>
      <h2>"Valleys"</h2>
      <button class="ghost icon" aria-label="Close" on.click={on.close()}>
        <Icon name={icons.x}/>
      </button>
    </header>
    <div class="cards">
      for number in 1..=valleys.first_chapter.size {
        <Card number={number} on.choose={choose(number)}/>
      }
    </div>
    <h3 class="chapter">"The fair"</h3>
    <div class="cards">
      for number in valleys.first_fair..=valleys.last_fair {
        <Card number={number} on.choose={choose(number)}/>
      }
    </div>
    <Wilds on.choose={choose(value)}/>
  </dialog.Dialog>
}

type WildNumber = Int where valleys.first_wild <= it <= valleys.last_number

view Wilds(on.choose: ValleyNumber) {
  live explored = saved.played.filter(number => WildNumber.of(number) is not none)
  var wanted: WildNumber? =
    WildNumber.of(@explored.max().map(last => last + 1) else valleys.first_wild)

  <form class="wilds" on.submit={if @wanted is some(number) { on.choose(number) }}>
    <div>
      <h3>"Beyond the map"</h3>
      <p>
        "Valleys {valleys.first_wild} to {valleys.last_number} are made up as you go. A number is the same valley for everyone."
      </p>
    </div>
    <input aria-label="Valley number" inputmode="numeric" value={edit @wanted}/>
    <button class="primary" disabled={@wanted is none}>"Explore"</button>
  </form>
  <div class="explored">
    for number in @explored {
      <button class="small" aria-label="Valley {number}" on.click={on.choose(number)}>
        "{number}"
        <pegs.Row pegs={saved.pegs_in(number)}/>
      </button>
    }
  </div>
}

view Card(number: ValleyNumber, on.choose) {
  live valley = valleys.numbered(number)

  <button
    class="valley-card plain"
    aria-label={@valley.name}
    aria-description="{saved.pegs_in(number)} of 3 pegs"
    aria-current={number == game.number}
    on.click={on.choose()}
  >
    <scenery.Land homes={@valley.homes}/>
    <span class="caption">
      <span class.long={not @valley.offers.is_empty()}>
        "{valleys.label(number)}. {@valley.name}"
      </span>
      for i, trinket in @valley.offers key i { <trinkets.Badge trinket={trinket}/> }
      <pegs.Row pegs={saved.pegs_in(number)}/>
    </span>
  </button>
}
