// The balloons and stones in the picture. Each is on a string from its line's middle.
import math { pi }
import ./passes { crossings_among, end_of, start_of }
import ./place { Place }
import ./valley { Hook, Line, Trinket }

// How far a trinket reaches from its middle.
pub const radius = 20.0

// How far a trinket keeps from a hook or another trinket, middle to middle. Their buttons are
// largest in the picture on the smallest phone, where this just keeps them apart.
const elbow_room = 79.0

// How far its middle keeps from a drip and from a rope, if it can. A drip with its ring is about as
// large as a trinket, and a rope is 4 wide.
const room_for_drip = 2.0 * radius
const room_for_rope = radius + 2.0

// `knot` is the middle of the line, and `at` is the middle of the trinket.
pub data Tied { trinket: Trinket, line: Line, knot: Place, at: Place }

// A balloon floats above its knot, and a stone hangs below. Either swings aside if it has to, first
// of all to leave the hooks in view, and then the drips and the ropes.
pub fn placed(lines: [Line], hooks: [Hook]) -> List<Tied> {
  var found = List<Tied>()
  for line in lines.sorted_by(it => Int(it.owner())) {
    trinket = line.trinket else continue
    knot = start_of(line).toward(end_of(line), 0.5)
    buttons = hooks.map(hook => place.of_point(hook.at)) + found.map(other => other.at)
    drips = crossings_among(lines)
    spot = spots_around(knot, trinket).min_by(
      at => (
        buttons.any(button => at.distance_to(button) < elbow_room),
        drips.any(drip => at.distance_to(drip) < room_for_drip),
        lines.any(it => at.distance_to_segment(start_of(it), end_of(it)) < room_for_rope),
      )
    ) else panic("there are always spots to choose from")

    found.push(Tied { trinket, line, knot, at: spot })
  }

  found
}

// The best come first: a short string before a long one, and then the least swing, in radians.
fn spots_around(knot: Place, trinket: Trinket) -> List<Place> {
  plumb = if trinket.lift > 0 { -pi / 2.0 } else { pi / 2.0 }
  [42.0, 60.0, 80.0].flat_map(
    length => [0.0, 0.5, -0.5, 1.0, -1.0, 1.4, -1.4].map(
      swing => knot + place.heading(plumb + swing) * length
    )
  )
}

pub view OnLine(tied: Tied) {
  live string = "M {tied.knot.pair()} L {tied.at.pair()}"

  <g
    class="trinket {tied.trinket.name}"
    data-owner={tied.line.owner().name}
    style.color={tied.line.owner().color}
  >
    <path class="casing" d={@string}/>
    <path class="string" d={@string}/>
    <circle class="knot" cx={tied.knot.x} cy={tied.knot.y} r="7"/>
    <OnMap trinket={tied.trinket} at={tied.at}/>
  </g>
}

pub view OnMap(trinket: Trinket, at: Place) {
  <g transform="translate({at.pair()})"><g class="on-map"><Body trinket={trinket}/></g></g>
}

// It's drawn around the origin.
pub view Body(trinket: Trinket) {
  match trinket {
    :balloon => <g>
      <path
        class="skin"
        d="M 0 16 C -9 13 -16 5 -16 -4 A 16 16 0 0 1 16 -4 C 16 5 9 13 0 16 L 3.5 20 H -3.5 Z"
      />
      <path class="shine" d="M -10 -6 Q -9 -13 -3 -14"/>
    </g>
    :stone => <g>
      <path class="rock" d="M -18 4 L -13 -11 L 1 -17 L 15 -10 L 19 5 L 10 16 L -9 16 Z"/>
      <path class="binding" d="M 1 -17 Q -3 0 0 16 M -17 1 Q 0 5 18 0"/>
    </g>
  }
}

// A small picture of one, to go beside its name.
pub view Badge(trinket: Trinket) {
  <svg class="badge-picture" viewBox="-22 -22 44 44" aria-hidden="true">
    <Body trinket={trinket}/>
  </svg>
}
