// The second chapter, in which each valley offers a balloon or a stone, or two.
//
// fair.tests checks what's promised of these by trying every rigging, so run it after any change.
import ./valley { Valley }
import ./valleys { home, load }

pub const all: List<Valley> = [
  the_balloon_seller,
  the_lucky_stone,
  ups_and_downs,
  two_for_a_penny,
  the_coconut_shy,
  the_seesaw,
  helter_skelter,
  the_grand_parade,
]

const the_balloon_seller = Valley {
  ..valleys.the_knot,
  name: "The Balloon Seller",
  story: "The fair has come, and The Knot is tangled again. A balloon lifts the middle of a line by 10 m.",
  best: 180,
  offers: [:balloon],
}

const the_lucky_stone = Valley {
  ..valleys.short_tempers,
  name: "The Lucky Stone",
  story: "Tempers are as short as ever, but someone has won a stone. It pulls the middle of a line down by 10 m.",
  best: 195,
  offers: [:stone],
}

const ups_and_downs = Valley {
  ..valleys.market_day,
  name: "Ups and Downs",
  story: "It's Market Day again, with a balloon and a stone to share. One may have to make room for the other.",
  best: 165,
  offers: [:balloon, :stone],
}

const two_for_a_penny = Valley {
  name: "Two for a Penny",
  story: "The balloon seller is packing up, and lets his last two go for the price of one.",
  sunset: 240,
  best: 165,
  homes: [
    home(:ada, (67, 12), [(70, 19, 52), (61, 16, 59)], load: load(:socks, 50, 60)),
    home(:bruno, (72, 57), [(65, 53, 16), (74, 50, 23)], load: load(:towels, 50, 75)),
    home(:dov, (26, 56), [(24, 48, 46), (32, 52, 35)], load: load(:quilts, 40, 90, patience: 90)),
    home(:fritz, (21, 17), [(28, 20, 28), (20, 24, 39)], load: load(:nightgowns, 55, 60)),
    home(:greta, (9, 33), [(16, 34, 54)]),
    home(:hugo, (87, 23), [(85, 30, 55), (79, 24, 45)]),
  ],
  offers: [:balloon, :balloon],
}

const the_coconut_shy = Valley {
  name: "The Coconut Shy",
  story: "Nobody hit a coconut, so the stones came home instead. A line can only go down today.",
  sunset: 270,
  best: 210,
  homes: [
    home(:ada, (70, 57), [(68, 50, 18)], load: load(:quilts, 35, 105)),
    home(:bruno, (85, 21), [(80, 27, 42)]),
    home(:cleo, (89, 44), [(82, 45, 31), (86, 37, 44)], load: load(:sheets, 40, 105, patience: 30)),
    home(:dov, (14, 22), [(21, 23, 58), (15, 30, 47)], load: load(:overalls, 45, 60)),
    home(:elke, (54, 10), [(58, 16, 45), (49, 15, 34)], load: load(:shirts, 40, 60, patience: 30)),
    home(:greta, (26, 56), [(24, 48, 49), (32, 52, 38)]),
    home(:hugo, (11, 43), [(17, 40, 25)], load: load(:socks, 40, 30)),
  ],
  offers: [:stone, :stone],
}

const the_seesaw = Valley {
  name: "The Seesaw",
  story: "One goes up and one goes down. A line that crosses near a hook will hardly notice.",
  sunset: 240,
  best: 180,
  homes: [
    home(:ada, (27, 14), [(33, 18, 60), (25, 21, 48)], load: load(:towels, 50, 75)),
    home(:bruno, (57, 60), [(52, 55, 39), (61, 54, 32)], load: load(:socks, 35, 30)),
    home(:cleo, (85, 49), [(80, 43, 53)], load: load(:quilts, 45, 120)),
    home(:elke, (10, 29), [(17, 27, 14), (14, 35, 23)], load: load(:overalls, 50, 90)),
    home(:fritz, (70, 13), [(68, 20, 31)], load: load(:nightgowns, 50, 60, patience: 90)),
    home(:greta, (17, 50), [(22, 45, 56)]),
    home(:hugo, (89, 26), [(86, 33, 29), (81, 25, 38)]),
  ],
  offers: [:balloon, :stone],
}

const helter_skelter = Valley {
  name: "Helter-Skelter",
  story: "Everyone came down the slide, and landed in the same puddle. Expect some long waits.",
  sunset: 360,
  best: 285,
  homes: [
    home(:bruno, (14, 22), [(22, 23, 38), (16, 29, 27)]),
    home(:cleo, (83, 20), [(79, 26, 36)], load: load(:sheets, 40, 120)),
    home(:dov, (28, 57), [(26, 49, 50), (34, 53, 40)], load: load(:shirts, 45, 45)),
    home(:elke, (74, 56), [(67, 52, 57), (75, 49, 48)], load: load(:towels, 45, 75, patience: 90)),
    home(:fritz, (49, 10), [(54, 16, 32), (45, 16, 20)], load: load(:socks, 40, 45, patience: 60)),
    home(:greta, (91, 40), [(84, 42, 30), (86, 34, 23)]),
    home(:hugo, (10, 42), [(17, 39, 15)], load: load(:overalls, 45, 60)),
  ],
  offers: [:balloon, :stone],
}

const the_grand_parade = Valley {
  name: "The Grand Parade",
  story: "It's the last day of the fair, and six households want their best clothes dry for the parade.",
  sunset: 210,
  best: 165,
  homes: [
    home(:ada, (15, 49), [(20, 43, 47)]),
    home(:bruno, (26, 14), [(29, 21, 61)]),
    home(:cleo, (33, 58), [(30, 51, 26), (39, 54, 18)], load: load(:nightgowns, 45, 45)),
    home(:dov, (72, 56), [(70, 49, 57)], load: load(:shirts, 35, 45)),
    home(:elke, (88, 45), [(82, 41, 60)], load: load(:overalls, 55, 90)),
    home(
      :fritz,
      (67, 12),
      [(69, 19, 31), (61, 16, 43)],
      load: load(:sheets, 45, 120, patience: 90),
    ),
    home(:greta, (11, 26), [(19, 25, 53), (14, 33, 44)], load: load(:long_johns, 45, 60)),
    home(:hugo, (86, 23), [(85, 30, 48), (79, 23, 40)], load: load(:socks, 50, 45)),
  ],
  offers: [:balloon, :stone],
}
