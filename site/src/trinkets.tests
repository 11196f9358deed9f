import test_tabs { css }
import ./fair
import ./player { open_knots, rope }
import ./solver { all_starts }
import ./valley { Knots }

test "a trinket is tied to its line's middle, and the line's path on the map stays" with test_tabs {
  tab = open_knots(1003, [
    Knots { from: 20, to: 31, trinket: :balloon },
    Knots { from: 57, to: 21 },
  ])
  expect rope(tab, "cleo") == "M 660 520 L 160 430"
  expect tab.count(css(".trinket")) == 1
  expect tab.attribute(css(".trinket.balloon[data-owner=cleo] .string"), "d")
    == "M 410 475 L 410 433"
}

// On a phone that's 320 pixels wide, a hook is 79 across in the picture, and a trinket is less.
test "however a fair valley is strung, no trinket is over a hook or another, or off the map" {
  set_time_limit(5m)
  valley = fair.all[each(0..8)]
  hooks = valley.hooks()
  for rigging in all_starts(valley) {
    all = placed(rigging.lines, hooks)
    expect all.size == rigging.lines.count(line => line.trinket is not none)
    for it in all {
      expect hooks.all(hook => place.of_point(hook.at).distance_to(it.at) >= 79.0)
      expect all.all(other => other == it or other.at.distance_to(it.at) >= 79.0)
      expect 40.0 <= it.at.x <= 960.0 and 40.0 <= it.at.y <= 660.0
    }
  }
}
