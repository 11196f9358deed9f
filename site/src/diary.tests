import ./forecast { forecast }
import ./samples { line }
import ./valleys

// Ada's socks drip on Bruno's sheets and on Cleo's towels.
const fates = forecast([
  line(:bruno, (20, 0, 30), (20, 60, 31), washing: :sheets, minutes: 90, patience: 30),
  line(:ada, (0, 20, 50), (60, 20, 51), washing: :socks, minutes: 60),
  line(:cleo, (40, 0, 32), (40, 60, 33), washing: :towels, minutes: 90),
])

test "the diary tells the afternoon in order" {
  expect entries(fates).map(entry => "{entry.minute}: {entry.text}") == [
    "0: It's noon, and the washing is out.",
    "15: Bruno's white sheets are turning pink.",
    "31: Bruno has had enough of the drips.",
    "60: Ada's red socks are dry, so Bruno's white sheets and Cleo's towels can start.",
    "150: Bruno's white sheets are dry. Cleo's towels are dry.",
  ]
}

test "the summary has everything that went wrong" {
  troubles = "The drips went on too long for Bruno. Bruno's white sheets came in pink."
  expect summary(fates, 150) == "Everything was dry by 2:30 pm. {troubles}"
  expect summary(fates, 149) == "Bruno and Cleo still had wet washing at sunset. {troubles}"
}

test "in every valley, red washing drips for long enough that its stain is seen" {
  set_time_limit(5m)
  for number in 1..=valleys.last_number {
    loads = valleys.numbered(number).homes.filter_map(home => home.load)
    expect loads.all(load => load.minutes >= minutes_to_stain)
  }
}
