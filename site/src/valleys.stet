// How the valleys are numbered, and the first chapter's eight in the order that they're played.
import ./drying { Minutes }
import ./fair
import ./geometry { Meters, Point }
import ./valley { Home, Knots, Load, Neighbor, Valley, Washing }
import ./wilds

// `at` is an x and a y, and each hook is an x, a y and a height.
pub fn home(
  owner: Neighbor,
  at: (Meters, Meters),
  hooks: [(Meters, Meters, Meters)],
  load: Load? = none,
) -> Home {
  points = hooks.map(((x, y, height)) => Point { x, y, height })
  Home { owner, x: at.0, y: at.1, hooks: points, load }
}

pub fn load(washing: Washing, length: Meters, minutes: Minutes, patience: Int? = none) -> Load {
  Load { washing, length, minutes, patience }
}

// The valleys from `first_wild` to `last_number` are made up from their number.
pub const first_wild = first_chapter.size + 1
pub const last_number = 999

// The fair's valleys go by these numbers in a save, though the player knows them as Fair 1 to
// Fair 8.
pub const first_fair = 1001
pub const last_fair = 1008

pub type ValleyNumber = Int where 1 <= it <= last_number or first_fair <= it <= last_fair

// Such as "4" or "Fair 1".
pub fn label(number: ValleyNumber) -> Text {
  if number >= first_fair { "Fair {number - first_fair + 1}" } else { "{number}" }
}

// The fair comes between the first chapter and the valleys that are made up.
pub fn after(number: ValleyNumber) -> ValleyNumber? {
  if number == first_chapter.size { return first_fair }
  ValleyNumber.of(if number == last_fair { first_wild } else { number + 1 })
}

pub fn numbered(number: ValleyNumber) -> Valley {
  if number >= first_fair { return fair.all[number - first_fair] }
  if number < first_wild { first_chapter[number - 1] } else { wilds.invent(number) }
}

pub const first_chapter: List<Valley> = [
  first_wash,
  over_and_under,
  the_red_socks,
  the_knot,
  short_tempers,
  market_day,
  early_shadows,
  the_great_wash,
]

const first_wash = Valley {
  name: "First Wash",
  story: "Nobody up here has a yard, so the washing goes across the valley. Cleo has the sheets out already. Help the other two.",
  sunset: 300,
  best: 120,
  homes: [
    home(:ada, (81, 54), [(75, 51, 37), (82, 46, 52)], load: load(:shirts, 45, 45)),
    home(:bruno, (31, 58), [(34, 52, 32)], load: load(:towels, 50, 60)),
    home(:cleo, (76, 14), [(77, 21, 12), (70, 17, 28)], load: load(:sheets, 50, 120)),
    home(:dov, (14, 19), [(21, 21, 60), (15, 27, 49)]),
  ],
  opening: [Knots { from: 12, to: 60 }],
}

const over_and_under = Valley {
  name: "Over and Under",
  story: "A line can start high and still be the lower one. All that counts is its height where it crosses another.",
  sunset: 270,
  best: 225,
  homes: [
    home(:ada, (14, 49), [(19, 44, 47)]),
    home(:bruno, (68, 11), [(66, 18, 29)], load: load(:shirts, 35, 75)),
    home(:cleo, (16, 17), [(23, 19, 51), (16, 24, 63)], load: load(:quilts, 55, 150)),
    home(:dov, (60, 60), [(55, 54, 42), (64, 53, 34)]),
    home(:elke, (91, 38), [(84, 41, 24), (86, 33, 14)], load: load(:overalls, 70, 90)),
  ],
}

const the_red_socks = Valley {
  name: "The Red Socks",
  story: "Bruno's new socks run. Any whites that hang right below them will turn pink.",
  sunset: 210,
  best: 135,
  homes: [
    home(:ada, (90, 43), [(83, 44, 33), (87, 36, 45)], load: load(:nightgowns, 60, 60)),
    home(:bruno, (72, 11), [(74, 18, 34), (66, 15, 25)], load: load(:socks, 45, 45)),
    home(:cleo, (12, 49), [(14, 42, 53), (20, 48, 43)]),
    home(:dov, (42, 60), [(44, 53, 56)], load: load(:towels, 45, 60)),
    home(:elke, (23, 14), [(29, 18, 28), (22, 22, 16)], load: load(:sheets, 55, 90)),
  ],
}

pub const the_knot = Valley {
  name: "The Knot",
  story: "The neighbors strung these lines themselves, and now each is waiting for the next. Move a line to break the circle.",
  sunset: 300,
  best: 240,
  homes: [
    home(:ada, (20, 55), [(24, 49, 41)], load: load(:towels, 55, 60)),
    home(:bruno, (72, 58), [(66, 54, 43), (74, 51, 53)]),
    home(:cleo, (29, 12), [(32, 19, 20)], load: load(:overalls, 50, 90)),
    home(:dov, (89, 45), [(82, 45, 30), (86, 38, 42)]),
    home(:elke, (10, 27), [(16, 31, 56)], load: load(:long_johns, 60, 90)),
    home(:fritz, (81, 16), [(82, 23, 22), (75, 19, 32)], load: load(:sheets, 40, 120)),
  ],
  opening: [
    Knots { from: 41, to: 32 },
    Knots { from: 56, to: 30 },
    Knots { from: 20, to: 42 },
    Knots { from: 22, to: 53 },
  ],
}

pub const short_tempers = Valley {
  name: "Short Tempers",
  story: "Two households will only be dripped on for so long. Keep them near the top of the pile.",
  sunset: 330,
  best: 255,
  homes: [
    home(:ada, (47, 10), [(52, 16, 14), (43, 16, 26)], load: load(:socks, 45, 60)),
    home(:bruno, (86, 21), [(82, 27, 28)]),
    home(:cleo, (14, 51), [(18, 44, 48)], load: load(:quilts, 40, 150, patience: 60)),
    home(:dov, (12, 24), [(19, 24, 27), (14, 31, 39)]),
    home(:elke, (89, 46), [(81, 46, 50), (86, 39, 35)], load: load(:nightgowns, 50, 90)),
    home(:fritz, (48, 60), [(44, 54, 61), (52, 55, 49)], load: load(:shirts, 45, 45, patience: 30)),
  ],
}

pub const market_day = Valley {
  name: "Market Day",
  story: "Everyone wants something clean to wear tomorrow, and there are hardly enough hooks.",
  sunset: 390,
  best: 330,
  homes: [
    home(:ada, (61, 10), [(58, 17, 57)], load: load(:long_johns, 45, 90)),
    home(:bruno, (89, 44), [(82, 45, 27), (86, 37, 40)], load: load(:shirts, 65, 75, patience: 30)),
    home(:cleo, (67, 59), [(66, 52, 20)], load: load(:towels, 50, 60)),
    home(:dov, (17, 17), [(24, 19, 56), (17, 24, 42)], load: load(:overalls, 55, 75)),
    home(:elke, (84, 18), [(79, 23, 44)], load: load(:sheets, 55, 90)),
    home(:fritz, (23, 56), [(22, 49, 32), (29, 53, 45)]),
    home(:greta, (9, 41), [(13, 35, 21), (16, 43, 31)]),
  ],
}

const early_shadows = Valley {
  name: "Early Shadows",
  story: "In November the sun is behind the ridge by three. There's no time for a long line of waiting.",
  sunset: 180,
  best: 135,
  homes: [
    home(:ada, (92, 29), [(87, 35, 15), (84, 27, 26)], load: load(:shirts, 50, 75)),
    home(:bruno, (11, 24), [(18, 24, 40), (13, 31, 48)]),
    home(:cleo, (27, 12), [(33, 16, 32), (25, 19, 46)], load: load(:long_johns, 45, 75)),
    home(:dov, (16, 51), [(16, 44, 51), (23, 49, 61)], load: load(:towels, 55, 45, patience: 30)),
    home(:elke, (50, 61), [(52, 53, 50)], load: load(:socks, 40, 45)),
    home(:fritz, (69, 12), [(71, 19, 39), (63, 16, 28)], load: load(:nightgowns, 45, 60)),
    home(:greta, (85, 50), [(82, 44, 27)]),
  ],
}

const the_great_wash = Valley {
  name: "The Great Wash",
  story: "Once a year, the whole valley washes everything that it owns.",
  sunset: 330,
  best: 255,
  homes: [
    home(:ada, (85, 52), [(78, 50, 49), (85, 45, 62)], load: load(:shirts, 50, 75)),
    home(:bruno, (9, 36), [(16, 37, 25)], load: load(:quilts, 40, 120)),
    home(:cleo, (47, 9), [(52, 15, 46), (43, 15, 35)]),
    home(:dov, (54, 60), [(56, 53, 36)], load: load(:sheets, 35, 120)),
    home(:elke, (91, 29), [(87, 35, 34), (84, 27, 24)], load: load(:socks, 45, 60)),
    home(:fritz, (77, 13), [(74, 20, 47)]),
    home(
      :greta,
      (17, 16),
      [(24, 19, 15), (17, 24, 26)],
      load: load(:nightgowns, 45, 45, patience: 30),
    ),
    home(:hugo, (20, 55), [(19, 47, 58), (27, 52, 45)], load: load(:long_johns, 50, 90)),
  ],
}
