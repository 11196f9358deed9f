// Where the "Never dries" signs go, so that they can be read and hide no hook.
import ./forecast { Fate }
import ./passes { crossings_among, end_of, start_of }
import ./place { Place, phone_scale, picture_height, picture_width }
import ./trinkets
import ./valley { Line, Neighbor, Valley }

// Half the width of a sign, and how far its box reaches from the place that it points at. These
// cover its size on a phone too, where it's drawn larger.
const half_width = 75.0 * phone_scale
const nearest = 22.0
const furthest = 95.0

// The size of a hook that's been picked, on the smallest phone.
const hook_radius = 48.0

// How far a sign's box keeps from the middle of each of these, if it can. That's just past a
// trinket on a phone, half the width of a neighbor's remark there, and the ring around a circle's
// drip.
const room_for_trinket = 30.0
const room_for_remark = 40.0
const room_for_drip = 19.0

// The verdict stays above this.
const highest = 80.0

// There's one for each circle, and `first` is its first member. `lean` moves its box to the right.
pub data Sign { key first: Neighbor, points_at: Place, lean: F64, is_below: Bool }

pub fn placed(valley: Valley, fates: [Fate]) -> List<Sign> {
  lines = fates.map(fate => fate.line)
  var signs = List<Sign>()
  for fate in fates {
    if fate.circle.first() != fate.owner() { continue }
    members = lines.filter(line => fate.circle.has(line.owner()))
    drips = crossings_among(lines)
    hooks = valley.hooks().map(hook => place.of_point(hook.at))
    tied = trinkets.placed(lines, valley.hooks())

    // The worst thing to cover comes first. The neighbors' remarks appear beside their homes.
    best = choices(fate.owner(), members).min_by(
      sign => (
        not sign.is_on_map() or hooks.any(hook => sign.distance_to(hook) < hook_radius),
        signs.any(other => sign.overlaps(other)),
        tied.any(it => sign.distance_to(it.at) < room_for_trinket),
        valley.homes.any(home => sign.distance_to(place.beside(home)) < room_for_remark),
        drips.count(drip => sign.distance_to(drip) < room_for_drip),
      )
    ) else panic("a circle has crossings")

    signs.push(best)
  }

  signs
}

// A sign points at the circle's top crossing if it can, or else at another, or at one of its lines.
fn choices(first: Neighbor, members: [Line]) -> List<Sign> {
  corners = crossings_among(members).sorted_by(corner => corner.y.ordered_bits())
  along = [0.5, 0.4, 0.6, 0.3, 0.7, 0.2, 0.8, 0.1, 0.9].flat_map(
    fraction => members.map(line => start_of(line).toward(end_of(line), fraction))
  )
  (corners + along).flat_map(
    points_at => [0.0, -50.0, 50.0].flat_map(lean => [false, true].map(is_below => Sign {
      first,
      points_at,
      lean,
      is_below,
    }))
  )
}

fn Sign.middle(self) -> F64 { @points_at.x + @lean * phone_scale }

fn Sign.top(self) -> F64 {
  @points_at.y + if @is_below { nearest } else { -furthest }
}

fn Sign.bottom(self) -> F64 { @top() + furthest - nearest }

fn Sign.is_on_map(self) -> Bool {
  half_width <= @middle() <= picture_width - half_width
    and highest <= @top()
    and @bottom() <= picture_height
}

fn Sign.distance_to(self, at: Place) -> F64 {
  at.distance_to(Place {
    x: at.x.clamp(@middle() - half_width, @middle() + half_width),
    y: at.y.clamp(@top(), @bottom()),
  })
}

fn Sign.overlaps(self, other: Sign) -> Bool {
  (@middle() - other.middle()).abs() < 2.0 * half_width
    and @top() < other.bottom()
    and other.top() < @bottom()
}
