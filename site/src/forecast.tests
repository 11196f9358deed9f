import ./samples { line }

// Ada's line runs east at 50 m. Bruno's and Cleo's run south below it, and Dov's passes below both.
const stack = [
  line(:dov, (0, 40, 10), (60, 40, 11), washing: :shirts, minutes: 30, patience: 150),
  line(:bruno, (20, 0, 30), (20, 60, 31), washing: :sheets, minutes: 45, patience: 59),
  line(:ada, (0, 20, 50), (60, 20, 51), washing: :socks, minutes: 60),
  line(:cleo, (40, 0, 32), (40, 60, 33), washing: :towels, minutes: 90),
]

// Each of the first three falls along its way, over one of the others and then under the next.
const knot = [
  line(:ada, (0, 20, 50), (60, 20, 10)),
  line(:bruno, (50, 10, 51), (20, 60, 11)),
  line(:cleo, (40, 60, 52), (10, 10, 12)),
  line(:dov, (5, 0, 1), (5, 60, 2)),
]

test "waits add up down a stack of lines" {
  fates = forecast(stack)
  expect fates.map(fate => fate.spell?.finish) == [180, 105, 60, 150]
  expect last_finish(fates) == 180
  waiters = fates.map(fate => waiting_for(fate, fates).map(it => it.owner().name).join(" "))
  expect waiters == ["", "", "bruno cleo", "dov"]
}

test "red dye only turns the whites that are right below it pink" {
  expect forecast(stack).map(fate => fate.stained_by) == [none, :ada, none, none]
}

test "a neighbor is cross after a minute too long, but not at their limit" {
  expect forecast(stack).map(fate => fate.is_cross()) == [false, true, false, false]
}

test "three straight lines can drip in a circle" {
  fates = forecast(knot)
  expect fates.all(fate => fate.spell is none) and last_finish(fates) is none
  expect fates.map(fate => fate.circle.size) == [3, 3, 3, 0]
  expect fates.all(fate => waiting_for(fate, fates).is_empty())
}
