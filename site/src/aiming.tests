// Which line a balloon or a stone goes to, from any place on the map.
import math
import random
import test_tabs { BoundingBox, BrowserTab, css, wait }
import ./place { Place }
import ./player {
  advice, free, holds_nothing, hook, move_to_screen, open_knots, open_valley, tied_on,
}
import ./refusals
import ./rigging { Rigging, Shift }
import ./solver { all_riggings }
import ./tying
import ./valley { Line, Neighbor, Trinket }
import ./valleys

with test_tabs

// In Fair 5, Cleo's rope passes 3 m from Ada's hook at 18 m. This is its nearest point.
const beside_adas_hook = (675.8, 470.2)

test "a stone goes on the rope that it's clicked or dragged onto, though a neighbor's hook is near" {
  set_time_limit(3m)
  tab = open_valley(1005, [(31, 38), (18, 47)][..each(2, 1)])
  (width, height) = each((1280, 800), (1920, 1000))
  tab.resize(width, height)
  is_dragged = each(false, true)
  if is_dragged {
    tab.hover("2 stones")
    tab.pointer_down()
  } else {
    tab.click("2 stones")
  }

  tab.point_at(css(".air"), beside_adas_hook.0, beside_adas_hook.1)
  if not is_dragged { tab.pointer_down() }
  tab.pointer_up()
  expect tied_on(tab) == ["cleo stone"] and free(tab) == ["Stone"]
}

test "a click on that hook itself ties the stone to the hook's line" {
  tab = open_valley(1005, [(31, 38), (18, 47)])
  (width, height) = each((1280, 800), (1920, 1000))
  tab.resize(width, height)
  tab.click("2 stones")
  tab.click(hook(18))
  expect tied_on(tab) == ["ada stone"] and free(tab) == ["Stone"]
}

// In Fair 1, this rope's middle is at 490, 365 in the picture, and it runs 34 m east for 35 south.
test "a balloon goes to a rope from 4 m to either side, but not from 4.5 m" {
  tab = open_valley(1001, [(20, 43)])
  (meters, outcome) = each((4.0, "cleo balloon"), (4.5, ""))
  across = Place { x: 35.0, y: -34.0 } * (each(10.0, -10.0) / 35.0.hypot(34.0))
  at = Place { x: 490.0, y: 365.0 } + across * meters
  tab.click("Balloon")
  tab.point_at(css(".air"), at.x, at.y)
  tab.pointer_down()
  tab.pointer_up()
  expect tied_on(tab).join("") == outcome and holds_nothing(tab)
  expect (free(tab) == ["Balloon"]) == outcome.is_empty()
}

// A hook or a tied trinket as it's drawn, in pixels from the map's corner, and the line that it's
// on.
data Disc { middle: Place, radius: F64, owner: Neighbor? }

fn disc_of(box: BoundingBox, map: BoundingBox, owner: Neighbor?) -> Disc {
  radius = box.width / 2.0
  Disc { middle: Place { x: box.x - map.x + radius, y: box.y - map.y + radius }, radius, owner }
}

// This walks along the rope, so as to share no sums with the page.
fn meters_from(line: Line, x: F64, y: F64) -> F64 {
  (a, b) = (line.from.at, line.to.at)
  var least = 1000.0
  for step in 0..=1000 {
    along = F64(step) / 1000.0
    across = F64(a.x) + (F64(b.x) - F64(a.x)) * along - x
    down = F64(a.y) + (F64(b.y) - F64(a.y)) * along - y
    least = min(least, across.hypot(down))
  }

  least
}

// The rule as README.md gives it.
fn line_meant(at: Place, discs: [Disc], lines: [Line], pixels_a_meter: F64) -> Neighbor? {
  if discs.first_where(it => it.middle.distance_to(at) <= it.radius) is some(disc) {
    return disc.owner
  }

  var nearest: Neighbor? = none, least = 4.2
  for line in lines {
    meters = meters_from(line, at.x / pixels_a_meter, at.y / pixels_a_meter)
    if meters <= least { (nearest, least) = (line.owner(), meters) }
  }

  nearest
}

fn expect_taken_to(tab: BrowserTab, rigging: Rigging, trinket: Trinket, to: Neighbor?) {
  var lines = rigging.lines
  match to.map(_ => tying.attempt_shift(rigging, Shift { trinket, from: none, to })) {
    some(:allowed(_, next)) => lines = next.lines
    some(:refused(_, why)) => expect advice(tab) == refusals.explain(why, rigging)
    none => expect not advice(tab).contains("'s line")
  }

  expect Set.of(tied_on(tab))
    == Set.of(lines.filter_map(line => "{line.owner().name} {(try line.trinket).name}"))
}

type Way = click | mouse_drag | tap | finger_drag

// `shows` looks at the preview, if there is one, and then at the outcome.
fn aim_by(tab: BrowserTab, button: Str, at: Place, way: Way, shows: fn()) {
  map = css(".board")
  match way {
    :click => tab.click(button)
    :mouse_drag => {
      tab.hover(button)
      tab.pointer_down()
    }
    :tap => tab.tap(button)
    :finger_drag => tab.finger_down(button, 10.0, 10.0)
  }

  match way {
    :click | :mouse_drag => tab.point_at(map, at.x, at.y)
    :tap => tab.finger_down(map, at.x, at.y)
    :finger_drag => tab.finger_move(map, at.x, at.y)
  }

  if way != :tap { shows() }
  if way == :click { tab.pointer_down() }
  if way is :click | :mouse_drag { tab.pointer_up() } else { tab.finger_up() }
  shows()
}

test "on and around every hook and tied trinket, each way of aiming follows the one rule" {
  set_time_limit(5m)
  (number, way, width) = each(
    (1003, Way.click, 1280),
    (1005, Way.mouse_drag, 1920),
    (1008, Way.click, 500),
    (1006, Way.tap, 768),
    (1004, Way.finger_drag, 390),
    (1007, Way.finger_drag, 768),
  )

  valley = valleys.numbered(number)
  rigging = all_riggings(valley)
      .first_where(it => it.lines.count(line => line.trinket is not none) == 1)
    else panic("one of the two can be tied on alone")

  trinket = Trinket.all.first_where(kind => rigging.free(kind) > 0) else panic("one is left")
  has_touch = way is :tap | :finger_drag
  tab = move_to_screen(open_knots(number, rigging.knots()), width, 1000, has_touch: has_touch)
  map = tab.bounding_box(css(".board"))
  bent = rigging.lines.first_where(line => line.trinket is not none)?.owner()
  discs = [disc_of(tab.bounding_box(css(".grip")), map, bent)] + valley.hooks()
    .map(it => disc_of(tab.bounding_box(hook(it.at.height)), map, rigging.line_on(it)?.owner()))

  var rng = random.new(number)
  for disc in discs {
    for radii in [0.8, 1.4 + rng.float()] {
      at = disc.middle + place.heading(rng.float() * math.tau) * disc.radius * radii
      meant = line_meant(at, discs, rigging.lines, map.width / 100.0)
      aim_by(
        tab,
        css("#free-{trinket.name}"),
        at,
        way,
        () => expect_taken_to(tab, rigging, trinket, meant),
      )
      tab.press("escape")
      tab.press("ctrl+z")
      wait(500ms)
    }
  }
}
