// When each load will be dry, in one row. It's for narrow screens, where the washing list is too
// far from the map to be seen with it.
import ./forecast { Fate }
import ./game
import ./hand
import ./valley { Neighbor }
import ./words

pub view Times() {
  <figure class="times panel">
    <figcaption>"When each load will be dry"</figcaption>
    <dl>
      for owner in game.valley.washers() {
        <Time owner={owner} fate={hand.fates.first_where(it => it.owner() == owner)}/>
      }
    </dl>
  </figure>
}

view Time(owner: Neighbor, fate: Fate?) {
  <div class.bad={fate is some(it) and not it.is_dry_by(game.valley.sunset)}>
    <dt style.color={owner.color}>{owner.label}</dt>
    <dd>{when_dry(fate, game.valley.sunset)}</dd>
  </div>
}

fn when_dry(fate: Fate?, sunset: Int) -> Text {
  hung = fate else return "not out"
  spell = hung.spell else return "never"
  if hung.is_dry_by(sunset) { words.clock(spell.finish) } else { "too late" }
}
