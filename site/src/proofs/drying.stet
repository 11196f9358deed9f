// Facts about chains of drips, which are behind the claims on circles.
part of drying

pub proof fn one_drip_reaches(washes: [Wash], lower: Size) {
  require lower < washes.size
  claim every upper in washes[lower].above { reaches(washes, upper, lower) }

  spec one = Steps { count: 1 }
  prove every upper in washes[lower].above { reaches_in(washes, upper, lower, one.count) }
}

pub proof fn chains_join(washes: [Wash], upper: Size, middle: Size, lower: Size) {
  require reaches(washes, upper, middle) and reaches(washes, middle, lower)
  claim reaches(washes, upper, lower)

  prove every first: Steps {
    every second: Steps {
      if reaches_in(washes, upper, middle, first.count)
          and reaches_in(washes, middle, lower, second.count) {
        reaches(washes, upper, lower)
      }
    }
  } by {
    steps_add_up(washes, upper, middle, lower, first, second)
  }
}

proof fn steps_add_up(
  washes: [Wash],
  upper: Size,
  middle: Size,
  lower: Size,
  first: Steps,
  second: Steps,
) {
  require reaches_in(washes, upper, middle, first.count)
    and reaches_in(washes, middle, lower, second.count)
  claim reaches_in(washes, upper, lower, first.count + second.count)
  decreases second.count

  prove every next in washes[lower].above {
    if reaches_in(washes, middle, next, second.count - 1) {
      reaches_in(washes, upper, next, first.count + second.count - 1)
    }
  } by {
    steps_add_up(washes, upper, middle, next, first, Steps { count: second.count - 1 })
  }

  spare_steps_do_no_harm(washes, upper, middle, first, Steps {
    count: first.count + second.count - 1,
  })
}

proof fn spare_steps_do_no_harm(washes: [Wash], upper: Size, lower: Size, few: Steps, many: Steps) {
  require reaches_in(washes, upper, lower, few.count) and few.count <= many.count
  claim reaches_in(washes, upper, lower, many.count)
  decreases few.count

  prove every next in washes[lower].above {
    if reaches_in(washes, upper, next, few.count - 1) {
      reaches_in(washes, upper, next, many.count - 1)
    }
  } by {
    spare_steps_do_no_harm(
      washes,
      upper,
      next,
      Steps { count: few.count - 1 },
      Steps { count: many.count - 1 },
    )
  }
}

// If a set has everything that's above `lower` or above one of its own, no chain comes from
// outside.
proof fn chains_stay_inside(
  washes: [Wash],
  inside: Set<Size>,
  upper: Size,
  lower: Size,
  steps: Steps,
) {
  require lower < washes.size and every it in washes[lower].above { inside.has(it) }
  require every it in inside {
    it != upper and it < washes.size and every above in washes[it].above { inside.has(above) }
  }

  claim not reaches_in(washes, upper, lower, steps.count)
  decreases max(steps.count, 0)

  if steps.count > 0 {
    prove every next in washes[lower].above {
      not reaches_in(washes, upper, next, steps.count - 1)
    } by {
      chains_stay_inside(washes, inside, upper, next, Steps { count: steps.count - 1 })
    }
  }
}

proof fn upper_loads_dry_first(
  washes: [Wash],
  spells: [Spell?],
  upper: Size,
  lower: Size,
  steps: Steps,
) {
  require is_schedule(washes, spells) and reaches_in(washes, upper, lower, steps.count)
  claim if spells[lower] is some(spell) {
    spells.get(upper) is some(some(theirs)) and theirs.finish < spell.finish
  }

  decreases steps.count

  prove every next in washes[lower].above {
    if reaches_in(washes, upper, next, steps.count - 1) {
      if spells[next] is some(spell) {
        spells.get(upper) is some(some(theirs)) and theirs.finish < spell.finish
      }
    }
  } by {
    upper_loads_dry_first(washes, spells, upper, next, Steps { count: steps.count - 1 })
  }
}

// How many of the first `limit` loads reach this one.
spec fn count_reaching(washes: [Wash], load: Size, limit: Size) -> Int {
  claim result >= 0

  if limit == 0 { return 0 }
  count_reaching(washes, load, limit - 1) + Int(reaches(washes, limit - 1, load))
}

proof fn fewer_reach_a_higher_load(washes: [Wash], upper: Size, lower: Size, limit: Size) {
  require reaches(washes, upper, lower) and not reaches(washes, upper, upper)
  claim count_reaching(washes, upper, limit) + Int(upper < limit)
    <= count_reaching(washes, lower, limit)

  if limit > 0 {
    fewer_reach_a_higher_load(washes, upper, lower, limit - 1)
    if reaches(washes, limit - 1, upper) { chains_join(washes, limit - 1, upper, lower) }
  }
}

// A wet load has a wet one above it, and so on up. That can't go on forever without a circle.
proof fn wet_load_has_a_circle(washes: [Wash], spells: [Spell?], load: Size) {
  require is_schedule(washes, spells) and load < washes.size and spells[load] is none
  claim any upper in 0..washes.size {
    reaches(washes, upper, upper) and reaches(washes, upper, load)
  }

  decreases count_reaching(washes, load, washes.size)

  one_drip_reaches(washes, load)
  if washes[load].above.first_where(it => spells.get(it) is some(none)) is some(next)
      and not reaches(washes, next, next) {
    fewer_reach_a_higher_load(washes, next, load, washes.size)
    wet_load_has_a_circle(washes, spells, next)
    prove every upper in 0..washes.size {
      if reaches(washes, upper, next) { reaches(washes, upper, load) }
    } by {
      chains_join(washes, upper, next, load)
    }
  }
}
