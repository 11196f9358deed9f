// Who waited for whom. Each load that had no wait starts a chain, which forks where several loads
// waited for the same one.
import ./clothes
import ./diary
import ./forecast { Fate, stuck_under, waiting_for }
import ./words

pub view Chains(fates: List<Fate>, minute: Int) {
  live never_dry = fates.filter(fate => fate.spell is none)

  <figure>
    <figcaption>"Who waited for whom"</figcaption>
    <ul class="chains">
      for fate in fates key fate.owner() {
        if fate.spell?.start == 0 { <Chain first={fate} fates={fates} minute={minute}/> }
      }
      if not @never_dry.is_empty() {
        <li class="stuck">
          "Waiting forever:"
          for fate in @never_dry key fate.owner() {
            <Link fate={fate} fates={fates} minute={minute}/>
          }
        </li>
      }
    </ul>
  </figure>
}

view Chain(first: Fate, fates: List<Fate>, minute: Int) {
  live waiters = waiting_for(first, fates)

  <li data-owner={first.owner().name}>
    <Link fate={first} fates={fates} minute={minute}/>
    if not @waiters.is_empty() {
      <ul
        class="waiters"
        class.freed={first.is_dry_by(minute)}
        aria-label="Waited for {first.owner().label}"
      >
        for fate in @waiters key fate.owner() {
          <Chain first={fate} fates={fates} minute={minute}/>
        }
      </ul>
    }
  </li>
}

view Link(fate: Fate, fates: List<Fate>, minute: Int) {
  <span class="chain-link" class.done={fate.is_dry_by(minute)} style.--color={fate.owner().color}>
    <clothes.Badge washing={fate.line.load.washing} is_pink={diary.looks_pink(fate, minute)}/>
    <strong>"{fate.owner().label} "</strong>
    <span class="state">{state(fate, fates, minute)}</span>
  </span>
}

fn state(fate: Fate, fates: [Fate], minute: Int) -> Text {
  spell = fate.spell
    else return "waits for {words.names(stuck_under(fate, fates).map(upper => upper.owner()))}"

  if minute < spell.start {
    "waiting"
  } else if minute < spell.finish {
    "drying"
  } else {
    words.clock(spell.finish)
  }
}
