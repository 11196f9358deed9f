import test_tabs { css }
import ./forecast { forecast }
import ./player { hook, open_unplayed, open_valley, play_out }
import ./solver { all_starts }
import ./valleys { all_numbers }

test "in Early Shadows, the sign and the hook at 28 can both be read, on any screen"
    with test_tabs {
  set_time_limit(2m)
  tab = open_valley(7, [(15, 48), (46, 27), (61, 28), (50, 26), (39, 40)])
  play_out(tab)
  for (width, height) in [(1280, 800), (639, 900), (390, 844), (320, 700)] {
    tab.resize(width, height)
    sign = tab.bounding_box(css(".circle-sign"))
    expect tab.bounding_boxes(css(".hook, .bubble")).all(box => not box.overlaps(sign))
  }
}

test "a phone draws a sign and a balloon 1.45 times as large on the map" with test_tabs {
  tab = open_unplayed(1001)
  tab.click("Balloon")
  tab.click(hook(56))
  var shares = List<(F64, F64)>()
  for width in [640, 639] {
    tab.resize(width, 900)
    (map, sign, balloon) = (
      tab.bounding_box(css(".air")),
      tab.bounding_box(css(".circle-sign path")),
      tab.bounding_box(css(".on-map")),
    )

    shares.push((sign.width / map.width, balloon.width / map.width))
  }

  expect (shares[1].0 / shares[0].0).round_to(2) == 1.45
  expect (shares[1].1 / shares[0].1).round_to(2) == 1.45
}

// The sign's outline is 150 by 44, and starts 21 from where it points. A phone draws it 1.45 times
// as large, and the smallest has hooks that are 79 across.
fn is_hidden_by(sign: Sign, hook: Place, scale: F64) -> Bool {
  offset = hook - sign.points_at
  away = if sign.is_below { offset.y } else { -offset.y }
  beside = max((offset.x - sign.lean * scale).abs() - 75.0 * scale, 0.0)
  beyond = max((away - 43.0 * scale).abs() - 22.0 * scale, 0.0)
  beside.hypot(beyond) < 40.0
}

test "however any valley is strung, each circle has a sign that's on the map and clear of every hook" {
  set_time_limit(10m)
  var circles = 0
  for number in all_numbers() {
    valley = valleys.numbered(number)
    hooks = valley.hooks().map(hook => place.of_point(hook.at))
    for rigging in all_starts(valley) {
      if rigging.lines.size < 3 { continue }
      fates = forecast(rigging.lines)
      signs = placed(valley, fates)
      expect signs.size == Set.of(fates.filter_map(fate => fate.circle.first())).size
      circles += signs.size
      for sign in signs {
        expect sign.is_on_map() and signs.count(other => sign.overlaps(other)) == 1
        expect hooks.all(
          hook => not is_hidden_by(sign, hook, 1.0) and not is_hidden_by(sign, hook, 1.45)
        )
        expect trinkets.placed(rigging.lines, valley.hooks())
          .all(it => sign.distance_to(it.at) >= 29.0)
      }
    }
  }

  expect circles > 1000
}
