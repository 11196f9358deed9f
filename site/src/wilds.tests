import ./forecast { forecast }
import ./score { pegs_for }
import ./valleys

test "every valley that's made up can earn three pegs" {
  set_time_limit(5m)
  for number in valleys.first_wild..=valleys.last_number {
    valley = invent(number)
    best = solver.quickest(valley, valley.sunset)
    expect best.finish == valley.best and valley.best < valley.sunset
    expect pegs_for(valley, forecast(best.riggings[0].lines)) == 3
  }
}

expect invent(9) == invent(9) and invent(9).homes != invent(10).homes
