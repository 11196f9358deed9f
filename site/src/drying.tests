fn wash(minutes: Minutes, above: List<Size> = []) -> Wash { Wash { minutes, above } }

fn finishes(washes: [Wash]) -> List<Int?> { schedule(washes).map(spell => spell?.finish) }

expect finishes([]).is_empty()

test "a load waits for the last of those above it, wherever that is in the list" {
  washes = [wash(30, above: [1, 2, 3]), wash(100), wash(45, above: [3]), wash(60)]
  expect finishes(washes) == [135, 100, 105, 60]
  expect schedule(washes)[0] == Spell { start: 105, finish: 135, waited_for: 2 }
}

test "a circle never dries, and nor does what's below it, but what's above it does" {
  washes = [
    wash(30, above: [1, 4]),
    wash(30, above: [2]),
    wash(30, above: [0]),
    wash(30, above: [0]),
    wash(50),
  ]
  expect finishes(washes) == [none, none, none, none, 50]
  expect circle_of(washes, 1) == [0, 1, 2]
  expect circle_of(washes, 3).is_empty() and circle_of(washes, 4).is_empty()
}

// Each bit of `pattern` says whether one of four loads drips on one of the other three.
fn four_loads(pattern: Int) -> List<Wash> {
  var washes = [wash(2), wash(3), wash(5), wash(3)].map(it => it), bits = pattern
  for lower in 0..4 {
    for upper in 0..4 {
      if upper == lower { continue }
      if bits % 2 == 1 { washes[lower].above.push(upper) }
      bits /= 2
    }
  }

  washes
}

// Plays the afternoon a minute at a time.
fn finishes_by_the_clock(washes: [Wash]) -> List<Int?> {
  var wetness = washes.map(it => Int(it.minutes)), dry_at = washes.map<Int?>(_ => none)
  for minute in 1..=20 {
    before = copy wetness
    for i, it in washes {
      if before[i] == 0 or it.above.any(upper => before[upper] > 0) { continue }
      wetness[i] -= 1
      if wetness[i] == 0 { dry_at[i] = minute }
    }
  }

  dry_at
}

fn has_path(washes: [Wash], from: Size, to: Size, steps: Int) -> Bool {
  steps > 0 and washes[from].above.any(next => next == to or has_path(washes, next, to, steps - 1))
}

test "every way that four loads can drip on each other agrees with a plain model" {
  for pattern in 0..4096 {
    washes = four_loads(pattern)
    expect finishes(washes) == finishes_by_the_clock(washes)
    for a in 0..4 {
      for b in 0..4 {
        expect circle_of(washes, a).has(b)
          == (has_path(washes, a, b, 4) and has_path(washes, b, a, 4))
      }
    }
  }
}
