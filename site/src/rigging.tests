import ./geometry { Meters, Point }
import ./samples { line }
import ./valley { Home, Load }

test "a line is measured along its slope, and may be just long enough" {
  var rigging = Rigging()

  // It's 40 m across the map and climbs 30 m, which makes it 50 m long.
  expect rigging.hang(line(:ada, (0, 0, 10), (40, 0, 40), length: 51)) fails Refusal.too_short
  rigging.hang(line(:ada, (0, 0, 10), (40, 0, 40), length: 50))
  expect rigging.lines.size == 1
}

test "a line has to go to another home" {
  var rigging = Rigging()
  expect rigging.hang(line(:hugo, (0, 0, 10), (40, 0, 40))) fails Refusal.same_home
}

test "a line that would touch another is refused, and the refusal names the other" {
  adas = line(:ada, (0, 20, 10), (40, 20, 30))
  var rigging = Rigging()
  rigging.hang(adas)
  expect rigging.hang(line(:bruno, (20, 0, 30), (20, 40, 12))) fails Refusal.touches(adas)
  expect rigging.hang(line(:bruno, (90, 60, 50), (40, 20, 30))) fails Refusal.touches(adas)
  expect rigging.lines == [adas]
}

test "a household's new line replaces its old one, which isn't in its way" {
  moved = line(:ada, (0, 20, 10), (60, 60, 44))
  var rigging = Rigging()
  rigging.hang(line(:ada, (0, 20, 10), (40, 20, 30)))
  rigging.hang(moved)
  expect rigging.lines == [moved]
}

test "a line is judged with its balloon or stone on, but measured without" {
  var rigging = Rigging(offers: [:balloon, :stone])
  adas = line(:ada, (0, 20, 30), (40, 20, 30))
  rigging.hang(adas)
  expect rigging.hang(
    line(:bruno, (20, 0, 20), (20, 40, 20)).holding(:balloon)
  ) fails Refusal.touches(adas)
  expect rigging.hang(
    line(:bruno, (20, 0, 30), (20, 40, 30), length: 41).holding(:stone)
  ) fails Refusal.too_short
  rigging.hang(line(:bruno, (20, 0, 30), (20, 40, 30)).holding(:stone))
  expect rigging.free(:stone) == 0 and rigging.free(:balloon) == 1
  rigging.take_down(:bruno)
  expect rigging.free(:stone) == 1
}

fn small_valley(offers: List<Trinket>) -> Valley {
  load = Load { washing: :towels, length: 10, minutes: 60 }
  homes: List<Home> = [
    Home { owner: :ada, x: 0, y: 0, hooks: [Point { x: 5, y: 5, height: 20 }], load },
    Home { owner: :bruno, x: 90, y: 0, hooks: [Point { x: 85, y: 5, height: 30 }], load },
    Home {
      owner: :cleo,
      x: 50,
      y: 60,
      hooks: [Point { x: 50, y: 55, height: 40 }, Point { x: 60, y: 55, height: 50 }],
    },
  ]

  Valley { name: "Test", story: "", sunset: 300, best: 60, homes, offers }
}

test "a saved line with something that its valley can't spare is left down" {
  saved = [
    Knots { from: 20, to: 40, trinket: :balloon },
    Knots { from: 30, to: 50, trinket: :balloon },
  ]
  expect Rigging.of(small_valley([:balloon, :balloon]), saved).knots() == saved
  expect Rigging.of(small_valley([:balloon, :stone]), saved).knots() == [saved[0]]
  expect Rigging.of(small_valley([]), saved).knots() == []
}

test "saved lines that don't fit the valley are left down" {
  valley = small_valley([])
  (no_hook, no_washing) = (Knots { from: 20, to: 99 }, Knots { from: 40, to: 20 })
  (good, same_hook) = (Knots { from: 20, to: 40 }, Knots { from: 30, to: 40 })
  expect Rigging.of(valley, [no_hook, no_washing, good, same_hook]).knots() == [good]
}

// Bruno's and Cleo's lines both cross the middle of Ada's, which is level at 30 m.
fn three_lines(brunos: Meters, cleos: Meters) -> Rigging {
  var rigging = Rigging(offers: [:balloon, :stone])
  rigging.hang(line(:ada, (0, 20, 30), (40, 20, 30)))
  rigging.hang(line(:bruno, (20, 0, brunos), (20, 40, brunos)))
  rigging.hang(line(:cleo, (0, 0, cleos), (40, 40, cleos)))
  rigging
}

test "a shift that would leave two lines touching names both, and changes nothing" {
  var rigging = three_lines(40, 60)
  before = copy rigging
  (adas, brunos) = (before.lines[0].holding(:balloon), before.lines[1])
  expect rigging.shift(Shift { trinket: :balloon, to: :ada }) fails Snag.would_touch(adas, brunos)
  expect rigging == before
}

test "a move is judged only by how it ends" {
  var rigging = three_lines(45, 60)
  rigging.shift(Shift { trinket: :balloon, to: :ada })
  rigging.hang(line(:bruno, (20, 0, 30), (20, 40, 30)))

  // The two lines can change places, though the balloon can't just come off.
  expect rigging.shift(Shift { trinket: :balloon, from: :ada }) fails Snag.would_touch(_, _)
  rigging.shift(Shift { trinket: :balloon, from: :ada, to: :bruno })
  expect rigging.lines.map(it => it.trinket) == [none, none, some(Trinket.balloon)]
}

test "a line holds only one, and nothing can be taken from where it isn't" {
  var rigging = three_lines(45, 60)
  rigging.shift(Shift { trinket: :stone, to: :ada })
  expect rigging.shift(Shift { trinket: :balloon, to: :ada }) fails Snag.holds_one(_, :stone)
  expect rigging.shift(Shift { trinket: :stone, to: :cleo }) fails Snag.not_there
  expect rigging.shift(Shift { trinket: :balloon, from: :ada }) fails Snag.not_there
  expect rigging.shift(Shift { trinket: :balloon, to: :dov }) fails Snag.no_line
}
