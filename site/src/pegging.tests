import ./samples { line }

const upper = line(:ada, (0, 20, 50), (60, 20, 51))
const lower = line(:bruno, (20, 0, 30), (20, 60, 31))

test "only the lower rope has a gap at a crossing" {
  expect rope(upper, [upper, lower]) == "M 0 200 L 600 200"
  expect rope(lower, [upper, lower]) == "M 200 0 L 200 183 M 200 217 L 200 600"
}

test "washing hangs the right way up, whichever end is its home" {
  westward = line(:ada, (20, 20, 50), (0, 20, 51))
  expect pieces(westward, [westward], 60.0)
    == ["translate(60 200) rotate(0)", "translate(129 200) rotate(0)"]
}

test "a line that's crowded by another still has washing on it" {
  alongside = line(:bruno, (0, 21, 30), (60, 21, 31))
  expect pieces(upper, [upper, alongside], 46.0).size == 9
}
