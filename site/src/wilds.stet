// Makes up the valleys beyond the first eight. A number always gives the same valley, and drafts
// are thrown away until the solver finds one that's worth playing.
//
// Saves rely on these valleys, so valleys.tests holds each of them fixed. Even a change to the
// order of the random draws, or to the rules that the solver follows, would make different ones.
import math { pi, tau }
import random { Rng }
import ./drying { Minutes }
import ./forecast { drips_on }
import ./geometry { Meters, Point }
import ./passes { end_of, start_of }
import ./place { Place, center }
import ./rigging { Rigging }
import ./solver
import ./valley { Home, Line, Load, Neighbor, Valley, Washing }

const first_names: List<Text> = [
  "Soapwort", "Bluebag", "Mangle", "Starch", "Bobbin", "Flannel", "Thimble", "Washboard", "Gingham",
  "Lather", "Calico",
]

const last_names: List<Text> = ["Gap", "Dale", "Hollow", "Glen", "Gorge", "Pass", "Combe"]

const slowest_best = 330

pub fn invent(number: Int) -> Valley {
  var rng = random.new(number)
  loop {
    draft = Valley {
      name: "{first_names[number.floor_mod(first_names.size)]} {last_names[number.floor_mod(last_names.size)]}",
      story: "Nobody has strung this valley before, but there's a way to earn all three pegs.",
      sunset: slowest_best,
      best: slowest_best,
      homes: draft_homes(edit rng),
    }

    if not is_easy_to_read(draft) { continue }
    solutions = solver.quickest(draft, slowest_best)
    if not (1 <= solutions.riggings.size <= 4) or not solutions.riggings.all(is_tangled) {
      continue
    }

    // Sunset is on the hour or the half hour, at least 45 minutes after the best time.
    return Valley { ..draft, best: solutions.finish, sunset: (solutions.finish + 45).round_up(30) }
  }
}

// Hooks mustn't overlap in the picture, and no line may seem to end at a hook that it only passes.
pub fn is_easy_to_read(valley: Valley) -> Bool {
  hooks = valley.hooks().map(hook => place.of_point(hook.at))
  if hooks.any(a => hooks.count(b => a.distance_to(b) < 70.0) > 1) { return false }
  valley.washers().all(
    owner => solver.lines_for(valley, owner)
      .all(line => hooks.count(hook => is_near(hook, line)) == 2)
  )
}

fn is_near(hook: Place, line: Line) -> Bool {
  hook.distance_to_segment(start_of(line), end_of(line)) < 20.0
}

// A valley is only a puzzle if even its best rigging has several crossings.
fn is_tangled(rigging: Rigging) -> Bool {
  rigging.lines.sum(upper => rigging.lines.count(lower => drips_on(upper, lower))) >= 3
}

fn draft_homes(edit rng: Rng) -> List<Home> {
  count = 6 + rng.below(2)
  owners = rng.sample(Neighbor.all, count)
  washing = rng.sample(Washing.all, count - 2)
  var ranks = List.filled_by(count, i => i), seats = List.filled_by(count, i => i)
  rng.shuffle(edit ranks)
  rng.shuffle(edit seats)
  turn = rng.float() * tau

  var homes = List<Home>()
  for i, owner in owners {
    angle = turn + (F64(seats[i]) + rng.float() * 0.3) * tau / F64(count)

    // Low hooks are 6 m apart and high ones 9 m above them, so no two have the same height.
    low = 14 + ranks[i] * 6
    var home =
      home_at(owner, angle, if rng.chance(0.7) { rng.sample([low, low + 9], 2) } else { [low + 9] })
    if washing.get(i) is some(kind) { home.load = draft_load(edit rng, kind) }
    homes.push(home)
  }

  homes.sorted_by(home => Int(home.owner))
}

// The homes stand round an oval, and have their hooks on the side that faces the valley.
fn home_at(owner: Neighbor, angle: F64, heights: [Int]) -> Home {
  house = center + Place { x: 415.0 * angle.cos(), y: 258.0 * angle.sin() }
  inward = Place { x: -angle.cos() / 415.0, y: -angle.sin() / 258.0 }.radians()
  hooks = List.filled_by(heights.size, i => {
    swing = if heights.size == 1 { 0.0 } else { (F64(i) - 0.5) * 0.4 * pi }
    at = house + place.heading(inward + swing) * 74.0
    Point { x: meters(at.x), y: meters(at.y), height: heights[i] }
  })

  Home { owner, x: meters(house.x), y: meters(house.y), hooks }
}

fn meters(units: F64) -> Meters { (units / place.scale).round().to_int_clamped(0, 100) }

table least_drying_time(washing: Washing) -> Minutes {
  :socks                            => 30
  :shirts or :nightgowns or :towels => 45
  :long_johns or :overalls          => 60
  :sheets or :quilts                => 90
}

fn draft_load(edit rng: Rng, washing: Washing) -> Load {
  Load {
    washing,
    length: 40 + 5 * rng.below(4),
    minutes: least_drying_time(washing) + 15 * rng.below(3),
    patience: if rng.chance(0.25) { 30 + 30 * rng.below(3) } else { none },
  }
}
