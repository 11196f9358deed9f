// The washing list. Each load has a bar that shows when it's dripped on and when it dries.
import icons { Icon }
import ./afternoon
import ./clothes
import ./forecast { Fate }
import ./game
import ./hand
import ./refusals
import ./side_view
import ./valley { Home, Line, Load }
import ./words

// The bars run on a little past sunset, to show a load that's late.
live last_minute = game.valley.sunset + 45

fn percent(minute: Int) -> F64 {
  (F64(min(minute, @last_minute)) * 100.0 / F64(@last_minute)).round_to(2)
}

pub view Timeline() {
  <div class="timeline" style.--sunset="{percent(game.valley.sunset)}%">
    <Hours/>
    <ul aria-label="The washing">
      for home in game.valley.homes {
        load = home.load else continue
        <Row home={home} load={load} fates={hand.fates}/>
      }
    </ul>
  </div>
}

view Hours() {
  <div class="hours" aria-hidden="true">
    for minute in 0..game.valley.sunset - 30 by 60 {
      <span style.left="{percent(minute)}%">
        if minute == 0 { "noon" } else { "{minute / 60}" }
      </span>
    }
    <span class="sunset"><Icon name={icons.sunset}/></span>
  </div>
}

view Row(home: Home, load: Load, fates: List<Fate>) {
  live fate = fates.first_where(it => it.owner() == home.owner)
  live name = words.laundry(home.owner, load)
  live offer = game.last_lines.offer(game.rigging, home.owner)

  // The row takes the focus when one of its buttons gives way to the other.
  <li
    class="load"
    tabindex="-1"
    class.watched={side_view.watched?.owner() == home.owner}
    data-owner={home.owner.name}
    style.--color={home.owner.color}
    // A finger only enters as it lands, when the page has to keep still for its tap.
    on.pointerenter={if not event.touch { side_view.watch(home.owner) }}
    on.pointerup={if event.touch { side_view.watch(home.owner) }}
  >
    <clothes.Badge washing={load.washing} is_pink={@fate?.stained_by is not none}/>
    <div class="details">
      <p class="title">
        <strong>{@name}</strong>
        <span class="needs">"{load.length} m · {words.duration(load.minutes)}"</span>
      </p>
      <Track load={load} fate={@fate}/>
      <p class="notes">
        if @fate is some(it) {
          <span class="outlook" class.bad={not it.is_dry_by(game.valley.sunset)}>
            {outlook(it, fates)}
          </span>
        } else {
          <span class="outlook">{why_waiting(home)}</span>
        }
        if @fate?.stained_by is some(owner) {
          <span class="tag stain">"Pink from {owner.label}"</span>
        }
        if load.patience is some(minutes) {
          <Patience minutes={minutes} is_cross={@fate?.is_cross() else false}/>
        }
        if @offer is some(line) { <PutBackButton line={line}/> }
      </p>
      if @offer is some(line) { <PutBackRefusal line={line}/> }
    </div>
    if game.rigging.line_of(home.owner) is not none {
      <button
        class="ghost icon small"
        aria-label="Take down {@name}"
        data-tip="Take down"
        on.click={game.take_down(home.owner)}
      >
        <Icon name={icons.x}/>
      </button>
    }
  </li>
}

view PutBackButton(line: Line) {
  live holding = line.trinket.map(kind => " with a {kind.name}") else ""

  <button class="put-back" aria-description={words.laundry_on(line)} on.click={hand.put_back(line)}>
    "Put back {line.from.at.height}–{line.to.at.height}{@holding}"
  </button>
}

// On a narrow screen, the sentence below the map may be out of sight of the row. A screen reader
// has already said it.
view PutBackRefusal(line: Line) {
  complaint = hand.complaint else return

  if complaint is :putting_back(refused, _) and refused == line {
    <p class="refusal" aria-hidden="true">{refusals.explain(complaint, game.rigging)}</p>
  }
}

view Patience(minutes: Int, is_cross: Bool) {
  <span class="tag patience" class.cross={is_cross}>
    if is_cross {
      "Cross after {words.duration(minutes)}"
    } else {
      "Will wait {words.duration(minutes)}"
    }
  </span>
}

view Track(load: Load, fate: Fate?) {
  <div class="track">
    if fate is some(it) {
      start = it.spell?.start else @last_minute
      <div class="dripping" class.endless={it.spell is none} style.width="{percent(start)}%"></div>
      if it.spell is some(spell) {
        <div
          class="drying"
          style.left="{percent(start)}%"
          style.right="{percent(@last_minute - min(spell.finish, @last_minute))}%"
        ></div>
      }
    }
    if afternoon.minute is some(now) { <div class="future" style.left="{percent(now)}%"></div> }
    if load.patience is some(minutes) { <div class="limit" style.left="{percent(minutes)}%"></div> }
  </div>
}

// While the afternoon plays, this is what the load is doing. Otherwise it's how it will end up.
fn outlook(fate: Fate, fates: [Fate]) -> Text {
  spell = fate.spell else {
    return if fate.circle.is_empty() {
      "Never dries, below a circle"
    } else {
      "Never dries, in a circle"
    }
  }

  upper = spell.waited_for.map(last => fates[last].owner())
  if afternoon.minute is some(now) and not afternoon.is_over {
    if now < spell.start and upper is some(owner) { return "Waiting for {owner.label}" }
    return if fate.is_dry_by(now) { "Dry at {words.clock(spell.finish)}" } else { "Drying" }
  }

  ending = if fate.is_dry_by(game.valley.sunset) {
    "dry at {words.clock(spell.finish)}"
  } else {
    "wet at sunset"
  }

  if upper is some(owner) { "After {owner.label}, {ending}" } else { "No drips, {ending}" }
}

fn why_waiting(home: Home) -> Str {
  is_shut_out = game.valley.hooks()
    .all(hook => hook.owner != home.owner or game.rigging.line_on(hook) is not none)
  if is_shut_out { "In the basket, with no free hook" } else { "In the basket" }
}
