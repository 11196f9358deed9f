// When each load dries, given who drips on whom. A load is known by its position in a list, and
// times are in minutes after noon.
part proofs/drying

pub type Minutes = Int where 1 <= it <= 24 * 60

// A load's drying time, and the loads that hang above it.
pub data Wash { minutes: Minutes, above: List<Size> }

// The time that a load spends drying. `waited_for` is the last load to stop dripping on it.
pub data Spell { start: Int, finish: Int, waited_for: Size? }

// A load starts drying at noon if nothing is above it, or else just as the last load above it is
// dry. It finishes exactly its drying time later.
pub spec fn is_on_time(wash: Wash, spell: Spell, spells: [Spell?]) -> Bool {
  spell.finish == spell.start + wash.minutes
    and (every upper in wash.above {
      spells.get(upper) is some(some(theirs)) and theirs.finish <= spell.start
    })
    and match spell.waited_for {
      none => wash.above.is_empty() and spell.start == 0
      some(last) => wash.above.has(last)
        and spells.get(last) is some(some(theirs))
        and theirs.finish == spell.start
    }
}

// Each load is on time, or else it never dries, and that's because one above it never does.
pub spec fn is_schedule(washes: [Wash], spells: [Spell?]) -> Bool {
  spells.size == washes.size and every i, wash in washes {
    match spells[i] {
      some(spell) => is_on_time(wash, spell, spells) and spell.start >= 0
      none => any upper in wash.above { spells.get(upper) is some(none) }
    }
  }
}

// Each load's spell, or none for one that never dries.
pub fn schedule(washes: [Wash]) -> List<Spell?> {
  require every wash in washes {
    every upper in wash.above { upper < washes.size }
  }

  claim is_schedule(washes, result)

  var spells = List<Spell?>.filled(washes.size, none)
  loop {
    // A load is only timed once all those above it are, so its spell never has to change.
    invariant every i, wash in washes {
      if spells[i] is some(spell) { is_on_time(wash, spell, spells) and spell.start >= 0 }
    }

    // Each load adds a day at most, so no time overflows.
    invariant every spell in spells {
      if spell is some(it) {
        it.finish <= 24 * 60 * (spells.size - spells.count(is_untimed))
      }
    }

    decreases spells.count(is_untimed)

    next = next_to_dry(washes, spells) else return spells
    spells[next] = spell_after_drips(washes[next], spells)
  }
}

spec fn is_untimed(spell: Spell?) -> Bool { spell is none }

spec fn is_ready(wash: Wash, spell: Spell?, spells: [Spell?]) -> Bool {
  spell is none and every upper in wash.above { spells.get(upper) is some(some(_)) }
}

// A load that has no spell yet, though all those above it have.
fn next_to_dry(washes: [Wash], spells: [Spell?]) -> Size? {
  proved require names_only_loads(washes) and spells.size == washes.size
  claim match result {
    some(i) => i < washes.size and is_ready(washes[i], spells[i], spells)
    none => every i, wash in washes { not is_ready(wash, spells[i], spells) }
  }

  for i, wash in washes {
    if spells[i] is none and wash.above.all(upper => spells[upper] is not none) { return i }
  }

  none
}

fn spell_after_drips(wash: Wash, spells: [Spell?]) -> Spell {
  proved require every upper in wash.above {
    spells.get(upper) is some(some(theirs)) and theirs.finish <= Int.max_value() - wash.minutes
  }

  claim is_on_time(wash, result, spells)

  last = wash.above.max_by(upper => finish_of(upper, spells))
  start = if last is some(upper) { finish_of(upper, spells) } else { 0 }
  Spell { start, finish: start + wash.minutes, waited_for: last }
}

fn finish_of(load: Size, spells: [Spell?]) -> Int {
  proved require spells.get(load) is some(some(_))

  spells[load]?.finish else panic("a load was timed before one that's above it")
}

// Whether each position in an `above` is that of a load.
pub spec fn names_only_loads(washes: [Wash]) -> Bool {
  every wash in washes {
    every upper in wash.above { upper < washes.size }
  }
}

// A number of steps, with no limit.
pub spec data Steps { count: Int }

// Whether there's a chain of at most this many drips that starts at `upper` and ends at `lower`.
pub spec fn reaches_in(washes: [Wash], upper: Size, lower: Size, steps: Int) -> Bool {
  steps > 0 and lower < washes.size and any next in washes[lower].above {
    next == upper or reaches_in(washes, upper, next, steps - 1)
  }
}

// Whether drips from `upper` reach `lower`, directly or by holding up loads in between.
pub spec fn reaches(washes: [Wash], upper: Size, lower: Size) -> Bool {
  any steps: Steps { reaches_in(washes, upper, lower, steps.count) }
}

// Searches upward from `lower`, for a chain of drips that starts at `upper`.
fn finds_chain(washes: [Wash], upper: Size, lower: Size) -> Bool {
  proved require names_only_loads(washes) and lower < washes.size
  claim result == reaches(washes, upper, lower)

  var seen = Set<Size>(), to_visit = copy washes[lower].above
  proof one_drip_reaches(washes, lower)
  while to_visit.pop() is some(load) {
    // Only loads that reach `lower` are visited, and none that's above a visited one is left out.
    invariant every it in to_visit { it < washes.size and reaches(washes, it, lower) }
    invariant every it in washes[lower].above { seen.has(it) or to_visit.has(it) }
    invariant every it in seen {
      it != upper
        and it < washes.size
        and every above in washes[it].above { seen.has(above) or to_visit.has(above) }
    }

    decreases (max(washes.size - seen.size, 0), to_visit.size)

    if load == upper { return true }
    if seen.add(load) {
      proof pigeonhole_in_range(seen.keys(), it => it, 0, washes.size)
      prove every it in washes[load].above { reaches(washes, it, lower) } by {
        one_drip_reaches(washes, load)
        chains_join(washes, it, load, lower)
      }

      to_visit.extend(washes[load].above)
    }
  }

  prove every steps: Steps { not reaches_in(washes, upper, lower, steps.count) } by {
    chains_stay_inside(washes, seen, upper, lower, steps)
  }

  false
}

// The loads that drip on each other in a circle with this one, itself included. It's empty if the
// load is in no circle, even if it hangs below one.
pub fn circle_of(washes: [Wash], load: Size) -> List<Size> {
  proved require names_only_loads(washes) and load < washes.size
  claim every other in result { other < washes.size }
  claim every other in 0..washes.size {
    result.has(other) == (reaches(washes, other, load) and reaches(washes, load, other))
  }

  var circle = List<Size>()
  for other, _ in washes {
    if finds_chain(washes, other, load) and finds_chain(washes, load, other) { circle.push(other) }
  }

  circle
}

// A load stays wet forever exactly when it's in a circle, or a circle's drips reach it.
pub proof fn only_circles_keep_loads_wet(washes: [Wash], spells: [Spell?], load: Size) {
  require is_schedule(washes, spells) and load < washes.size
  claim (spells[load] is none) == any upper in 0..washes.size {
    reaches(washes, upper, upper) and reaches(washes, upper, load)
  }

  if spells[load] is none {
    wet_load_has_a_circle(washes, spells, load)
  } else {
    prove every upper in 0..washes.size {
      every steps: Steps {
        if reaches_in(washes, upper, load, steps.count) { spells[upper] is not none }
      }
    } by {
      upper_loads_dry_first(washes, spells, upper, load, steps)
    }
  }
}
