// The shapes of a valley's mountains, river and woods. They're only scenery, and no rule reads
// them.
import math { pi, tau }
import random
import ./place { Place, center, picture_height, picture_width }
import ./valley { Home }

// The mountains are stacks of terraces, like a model that's cut from card.
const terrace_meters = 6
const terrace_count = 10

// `terraces` has a path for each, from the lowest up.
pub data Landscape { terraces: List<Text>, river: Text, trees: List<Place> }

// `wobble` makes each peak's outline its own.
data Peak { summit: Place, terraces: Int, wobble: F64 }

// The same homes always get the same landscape.
pub fn around(homes: [Home]) -> Landscape {
  var rng = random.new(homes.sum(home => home.x * 100 + home.y))
  course = river_course(homes)
  var peaks = homes.map(home => peak_under(home))
  peaks.extend(corner_peaks(edit rng, course))
  terraces = List.filled_by(terrace_count, level => terrace(peaks, level))
  Landscape { terraces, river: curve_through(course), trees: plant_trees(edit rng, homes, course) }
}

fn peak_under(home: Home) -> Peak {
  height = home.hooks.map(hook => Int(hook.height)).max() else 0
  Peak {
    summit: place.of_home(home),
    terraces: min(height / terrace_meters + 1, terrace_count),
    wobble: F64(home.x + home.y),
  }
}

// Nobody lives on these, but they close the valley in.
fn corner_peaks(edit rng: random.Rng, course: [Place]) -> List<Peak> {
  var peaks = List<Peak>()
  for x in [0.0, picture_width] {
    for y in [0.0, picture_height] {
      summit = Place { x, y }
      if distance_to_river(summit, course) < 230.0 { continue }
      peaks.push(Peak { summit, terraces: 6 + rng.below(4), wobble: rng.float() * tau })
    }
  }

  peaks
}

fn terrace(peaks: [Peak], level: Int) -> Text {
  peaks.filter(peak => peak.terraces > level).map(peak => contour(peak, level)).join(" ")
}

// Each terrace is wider than the one above it, and spreads mostly away from the valley's floor.
fn contour(peak: Peak, level: Int) -> Text {
  depth = F64(peak.terraces - 1 - level)
  foothills = F64(max(3 - level, 0)) * 13.0
  middle = peak.summit + place.heading((peak.summit - center).radians()) * (depth * 3.0)
  corners = List.filled_by(18, i => {
    angle = F64(i) * tau / 18.0
    ripple = 0.1 * (3.0 * angle + peak.wobble).sin()
      + 0.07 * (5.0 * angle + 2.0 * peak.wobble + depth * 0.4).sin()
    reach = place.heading(angle) * ((58.0 + depth * 19.0 + foothills) * (1.0 + ripple))
    middle + Place { x: reach.x * 1.08, y: reach.y * 0.86 }
  })

  curve_through(corners + corners[..2]) + " Z"
}

// A smooth path that runs from the middle of the first side to the middle of the last.
fn curve_through(corners: [Place]) -> Text {
  var path = "M {corners[0].toward(corners[1], 0.5).pair()}"
  for i in 1..corners.size - 1 {
    path += " Q {corners[i].pair()} {corners[i].toward(corners[i + 1], 0.5).pair()}"
  }

  path
}

// The river comes in by the widest gap between the homes, and leaves by the gap that's opposite.
fn river_course(homes: [Home]) -> List<Place> {
  ring =
    homes.map(home => place.of_home(home)).sorted_by(at => (at - center).radians().ordered_bits())
  gaps = List.filled_by(ring.size, i => (ring[i], ring[(i + 1) % ring.size]))
  widest =
    gaps.max_by(((a, b)) => a.distance_to(b).ordered_bits()) else panic("a valley has no homes")
  way_in = widest.0.toward(widest.1, 0.5)
  passes = gaps.map(((a, b)) => a.toward(b, 0.5))
  way_out = passes.max_by(pass => pass.distance_to(way_in).ordered_bits()) else way_in
  meander(way_in, 1.0).reversed() + [center] + meander(way_out, -1.0)
}

// The bends from the middle of the valley, through a pass and off the map.
fn meander(pass: Place, first_turn: F64) -> List<Place> {
  angle = (pass - center).radians()
  List.filled_by(9, i => {
    swing = (if i % 2 == 0 { first_turn } else { -first_turn }) * (44.0 - F64(i) * 4.0)
    center + place.heading(angle) * (F64(i + 1) * 85.0) + place.heading(angle + pi / 2.0) * swing
  })
}

fn distance_to_river(at: Place, course: [Place]) -> F64 {
  var nearest = F64.infinity()
  for i in 1..course.size {
    nearest = min(nearest, at.distance_to_segment(course[i - 1], course[i]))
  }

  nearest
}

// Trees grow in clumps round the edge, so that the middle is clear for the washing.
fn plant_trees(edit rng: random.Rng, homes: [Home], course: [Place]) -> List<Place> {
  var trees = List<Place>()
  for _ in 0..46 {
    clump = Place { x: rng.float() * picture_width, y: rng.float() * picture_height }
    for _ in 0..5 {
      at = clump + place.heading(rng.float() * tau) * (rng.float() * 44.0)
      is_central = ((at.x - center.x) / 350.0).hypot((at.y - center.y) / 210.0) < 1.0
      if is_central or distance_to_river(at, course) < 34.0 { continue }
      if homes.any(home => place.of_home(home).distance_to(at) < 96.0) { continue }
      if trees.all(tree => tree.distance_to(at) > 14.0) { trees.push(at) }
    }
  }

  trees.sorted_by(tree => tree.y.round().to_int_clamped())
}
