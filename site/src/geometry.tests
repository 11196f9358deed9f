fn span(from: (Meters, Meters, Meters), to: (Meters, Meters, Meters)) -> Span {
  Span {
    from: Point { x: from.0, y: from.1, height: from.2 },
    to: Point { x: to.0, y: to.1, height: to.2 },
  }
}

// This climbs a meter for each two that it goes east.
const slope = span((0, 50, 10), (100, 50, 60))

fn level_across(x: Meters, height: Meters) -> Span { span((x, 0, height), (x, 80, height)) }

test "the same two heights give either answer, depending on where the lines cross" {
  expect meeting(slope, level_across(20, 30)) == :under
  expect meeting(slope, level_across(80, 30)) == :over
}

test "lines need two meters between them, and exactly two is enough" {
  expect meeting(slope, level_across(40, 30)) == :touching
  expect meeting(slope, level_across(43, 30)) == :touching
  expect meeting(slope, level_across(44, 30)) == :over
  expect meeting(slope, level_across(37, 30)) == :touching
  expect meeting(slope, level_across(36, 30)) == :under
}

test "a lift moves the middle by all of it, a quarter of the way by half, and the ends not at all" {
  lift = each(10, -10)
  bent = Span { ..span((0, 50, 20), (100, 50, 60)), lift }
  (x, height) = each((0, 20), (25, 30 + lift / 2), (50, 40 + lift), (75, 50 + lift / 2), (100, 60))
  expect meeting(bent, level_across(x, height - 2)) == :over
  expect meeting(bent, level_across(x, height - 1)) == :touching
  expect meeting(bent, level_across(x, height + 1)) == :touching
  expect meeting(bent, level_across(x, height + 2)) == :under
  expect bent.squared_length() == 100 * 100 + 40 * 40
}

test "a line that stops short doesn't cross, but one that ends right below does" {
  expect meeting(slope, span((80, 0, 5), (80, 49, 5))) == :apart
  expect meeting(slope, span((80, 0, 5), (80, 50, 5))) == :over
}

test "lines that share an end touch" {
  expect meeting(slope, span((0, 50, 10), (70, 0, 90))) == :touching
}

test "parallel lines are apart, unless one runs along the other" {
  expect meeting(slope, span((0, 51, 10), (100, 51, 60))) == :apart
  expect meeting(slope, span((20, 50, 90), (70, 50, 90))) == :touching
  expect meeting(span((0, 0, 9), (10, 10, 9)), span((11, 11, 9), (20, 20, 9))) == :apart
}

test "it makes no difference which end of a line was tied first" (a: Span, b: Span) {
  expect meeting(Span { ..a, from: a.to, to: a.from }, b) == meeting(a, b)
}

expect span((0, 0, 0), (20, 30, 60)).squared_length() == 70 * 70
