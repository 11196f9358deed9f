import ./forecast { forecast }
import ./rigging { Rigging }
import ./score { pegs_for }
import ./solver

test "each valley's best time really is its best, and earns three pegs" {
  for valley in all {
    best = solver.quickest(valley, valley.sunset)
    expect best.finish == valley.best and not best.riggings.is_empty()
    expect best.riggings.all(rigging => pegs_for(valley, forecast(rigging.lines)) == 3)
  }
}

test "each valley's opening lines can all be hung, and don't solve it" {
  for valley in all {
    rigging = Rigging.of(valley, valley.opening)
    expect rigging.knots() == valley.opening
    expect pegs_for(valley, forecast(rigging.lines)) == 0
  }
}

test "The Knot opens with a circle" {
  fates = forecast(Rigging.of(the_knot, the_knot.opening).lines)
  expect fates.count(fate => not fate.circle.is_empty()) >= 3
}
