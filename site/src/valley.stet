// A valley is one puzzle: its homes, their hooks, and the washing that has to dry.
import json { Json }
import ./drying { Minutes }
import ./geometry { Lift, Meters, Point, Span }

// The map's size in meters.
pub const map_width = 100
pub const map_height = 70

pub table Neighbor | label: Str | color: Literal {
  ada              | "Ada"      | "#cc4e14"
  bruno            | "Bruno"    | "#2563b0"
  cleo             | "Cleo"     | "#8a42b0"
  dov              | "Dov"      | "#0d7a72"
  elke             | "Elke"     | "#8a7200"
  fritz            | "Fritz"    | "#4a5568"
  greta            | "Greta"    | "#a8326e"
  hugo             | "Hugo"     | "#4c7a1a"
}

// Red dye runs, and turns whites pink. Other colors neither run nor stain.
pub type Dye = white | red | fast

pub table Washing | label: Str       | dye: Dye {
  sheets          | "white sheets"   | :white
  shirts          | "white shirts"   | :white
  nightgowns      | "white nighties" | :white
  socks           | "red socks"      | :red
  long_johns      | "red long johns" | :red
  overalls        | "overalls"       | :fast
  towels          | "towels"         | :fast
  quilts          | "quilts"         | :fast
}

// What can be tied to the middle of a line, and how many meters it moves it up.
pub table Trinket | lift: Lift {
  balloon         | 10
  stone           | -10
}

pub Trinket is Json

// `length` is how much line it needs, and `patience` is how many minutes of drips its owner will
// stand, if there's a limit.
pub data Load { washing: Washing, length: Meters, minutes: Minutes, patience: Int? = none }

pub data Home { key owner: Neighbor, x: Meters, y: Meters, hooks: List<Point>, load: Load? = none }
pub data Hook { owner: Neighbor, at: Point }

// A line carries the washing of the home that it runs from.
pub data Line { load: Load, from: Hook, to: Hook, trinket: Trinket? = none }

// A line as it's saved, by the heights of its hooks. No two hooks in a valley have the same height.
pub data Knots is Json { from: Meters, to: Meters, trinket: Trinket? = none }

// `sunset` and `best` are in minutes after noon. `best` is the earliest that everything can be dry
// with nobody cross and nothing pink. `opening` has the lines that are up when the player arrives,
// and `offers` has the balloons and stones that can be tied on.
pub data Valley {
  name: Text,
  story: Text,
  sunset: Minutes,
  best: Minutes,
  homes: List<Home>,
  opening: List<Knots> = [],
  offers: List<Trinket> = [],
} where has_no_repeats(homes), "each neighbor has one home, and each hook its own height"

fn has_no_repeats(homes: [Home]) -> Bool {
  claim if result { homes.all_distinct(home => home.owner) }
  claim if result { hooks_of(homes).all_distinct(hook => hook.at.height) }

  heights = hooks_of(homes).map(hook => Int(hook.at.height))
  Set.of(heights).size == heights.size and Set.of(homes.map(home => home.owner)).size == homes.size
}

fn hooks_of(homes: [Home]) -> List<Hook> {
  claim every hook: Hook {
    result.has(hook) == any home in homes { home.owner == hook.owner and home.hooks.has(hook.at) }
  }

  homes.flat_map(home => home.hooks.map(at => Hook { owner: home.owner, at }))
}

pub fn Line.owner(self) -> Neighbor { @from.owner }

pub fn Line.span(self) -> Span {
  claim result.from == @from.at and result.to == @to.at
  claim result.lift == match @trinket {
    some(:balloon) => 10
    some(:stone) => -10
    none => 0
  }

  Span { from: @from.at, to: @to.at, lift: @trinket?.lift else 0 }
}

pub fn Line.holding(self, trinket: Trinket?) -> Line { Line { ..self, trinket } }

pub fn Line.uses(self, hook: Hook) -> Bool { @from == hook or @to == hook }

pub fn Line.knots(self) -> Knots {
  Knots { from: @from.at.height, to: @to.at.height, trinket: @trinket }
}

pub spec fn Valley.has_hook(self, hook: Hook) -> Bool {
  any home in @homes { home.owner == hook.owner and home.hooks.has(hook.at) }
}

// Whether this is the washing that the neighbor has to hang.
pub spec fn Valley.has_load(self, owner: Neighbor, load: Load) -> Bool {
  any home in @homes { home.owner == owner and home.load == load }
}

pub spec fn Valley.has_washing(self, owner: Neighbor) -> Bool {
  any home in @homes { home.owner == owner and home.load is not none }
}

// Whether the line joins two of this valley's hooks, and carries the load of the first one's home.
pub spec fn Valley.has_line(self, line: Line) -> Bool {
  @has_hook(line.from) and @has_hook(line.to) and @has_load(line.from.owner, line.load)
}

pub fn Valley.hooks(self) -> List<Hook> {
  claim every hook: Hook { result.has(hook) == @has_hook(hook) }

  hooks_of(@homes)
}

pub fn Valley.load_of(self, owner: Neighbor) -> Load? {
  claim every load: Load { (result == load) == @has_load(owner, load) }
  claim (result is not none) == @has_washing(owner)

  @homes.first_where(home => home.owner == owner)?.load
}

// The neighbors who have washing to hang.
pub fn Valley.washers(self) -> List<Neighbor> {
  claim every owner: Neighbor { result.has(owner) == @has_washing(owner) }

  @homes.filter(home => home.load is not none).map(home => home.owner)
}

// It's none if the first hook's home has no washing.
pub fn Valley.line(self, from: Hook, to: Hook) -> Line? {
  claim (result is not none) == @has_washing(from.owner)
  claim if result is some(line) {
    line.from == from
      and line.to == to
      and @has_load(from.owner, line.load)
      and line.trinket is none
  }

  Line { load: try @load_of(from.owner), from, to }
}

// It's none if the knots don't fit this valley, as when saved data has been changed by hand.
pub fn Valley.line_at(self, knots: Knots) -> Line? {
  claim every line: Line {
    (result == line)
      == (@has_line(line)
        and line.from.at.height == knots.from
        and line.to.at.height == knots.to
        and line.trinket == knots.trinket)
  }

  hooks = @hooks()
  from = try hooks.first_where(hook => hook.at.height == knots.from)
  to = try hooks.first_where(hook => hook.at.height == knots.to)
  @line(from, to)?.holding(knots.trinket)
}
