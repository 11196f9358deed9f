// Positions in the picture, which has ten units to a meter of the map.
import ./geometry { Point }
import ./valley { Home, map_height, map_width }

pub const scale = 10.0
pub const picture_width = F64(map_width) * scale
pub const picture_height = F64(map_height) * scale
pub const center = Place { x: picture_width / 2.0, y: picture_height / 2.0 }

// How much larger a phone draws the signs, drips and trinkets, so that they can still be made out.
// The style sheets get it from the map, as --phone-scale.
pub const phone_scale = 1.45

pub data Place { x: F64 = 0.0, y: F64 = 0.0 }
pub Place is vector

pub fn of_point(point: Point) -> Place { Place { x: F64(point.x), y: F64(point.y) } * scale }
pub fn of_home(home: Home) -> Place { Place { x: F64(home.x), y: F64(home.y) } * scale }

// The spot by a house that's away from the valley, where it's clear of the hooks.
pub fn beside(home: Home) -> Place {
  house = of_home(home)
  Place {
    x: (house.x + 62.0.copysign(house.x - center.x)).clamp(41.0, picture_width - 41.0),
    y: house.y + 6.0,
  }
}

// One unit in this direction.
pub fn heading(radians: F64) -> Place { Place { x: radians.cos(), y: radians.sin() } }

pub fn Place.length(self) -> F64 { @x.hypot(@y) }
pub fn Place.radians(self) -> F64 { @y.atan2(@x) }
pub fn Place.distance_to(self, other: Place) -> F64 { (other - self).length() }
pub fn Place.toward(self, other: Place, fraction: F64) -> Place { self + (other - self) * fraction }

pub fn Place.distance_to_segment(self, start: Place, end: Place) -> F64 {
  (way, offset) = (end - start, self - start)
  along = (offset.x * way.x + offset.y * way.y) / max(way.x * way.x + way.y * way.y, 1.0)
  @distance_to(start.toward(end, along.clamp(0.0, 1.0)))
}

// As it's written in a path or a transform.
pub fn Place.pair(self) -> Text { "{@x.round_to(1)} {@y.round_to(1)}" }
