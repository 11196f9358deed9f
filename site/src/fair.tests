import ./forecast { forecast }
import ./rigging { Rigging }
import ./score { pegs_for }
import ./solver { all_riggings }
import ./valley { Trinket }
import ./wilds

test "the first three go back to old places, with something to tie on" {
  (at, place) = each((0, 3), (1, 4), (2, 5))
  (now, before) = (all[at], valleys.first_chapter[place])
  expect now.homes == before.homes and now.sunset == before.sunset and now.opening == before.opening
  expect now.offers[..] == match at {
    0 => [Trinket.balloon][..]
    1 => [Trinket.stone][..]
    else => [Trinket.balloon, :stone][..]
  }
}

test "each has its own name and story, and offers two things at most" {
  both = valleys.first_chapter + all
  expect Set.of(both.map(it => it.name)).size == 16 and Set.of(both.map(it => it.story)).size == 16
  expect all.all(valley => 1 <= valley.offers.size <= 2)
  expect all[3..].count(valley => valley.offers == [:balloon, :balloon]) == 1
}

// These were counted by a separate program, which used exact fractions.
test "each can be strung in more ways than the one before" {
  set_time_limit(2m)
  expect all.map(valley => all_riggings(valley).size)
    == [75, 389, 2045, 2685, 3669, 5006, 8938, 14654]
}

test "at most four ways earn three pegs, and they use all that's offered" {
  set_time_limit(2m)
  for valley in all {
    perfect = all_riggings(valley).filter(it => pegs_for(valley, forecast(it.lines)) == 3)
    expect 1 <= perfect.size <= 4
    expect perfect.all(it => it.lines.count(line => line.trinket is not none) == valley.offers.size)
    expect pegs_for(valley, forecast(Rigging.of(valley, valley.opening).lines)) == 0
  }
}

test "a circle can be made in each new map, even with nothing tied on" {
  for valley in all[3..] {
    expect all_riggings(Valley { ..valley, offers: [] })
      .any(rigging => forecast(rigging.lines).any(fate => not fate.circle.is_empty()))
  }
}

test "the new maps are as easy to read as the made-up ones have to be" {
  expect all[3..].all(wilds.is_easy_to_read)
}
