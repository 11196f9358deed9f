import ./drying { Minutes }
import ./forecast { forecast }
import ./samples { line }
import ./valley { Home, Line, Washing }

// Ada's load is dry at minute 60, and Bruno's sheets below it at minute 150.
fn pair(washing: Washing = :towels, patience: Int? = none) -> List<Line> {
  [
    line(:ada, (0, 20, 50), (60, 20, 51), washing: washing),
    line(:bruno, (20, 0, 30), (20, 60, 31), washing: :sheets, minutes: 90, patience: patience),
  ]
}

fn pegs(lines: [Line], sunset: Minutes = 300, best: Minutes = 150) -> Pegs {
  homes = pair().map(it => Home { owner: it.owner(), x: 0, y: 0, hooks: [], load: it.load })
  pegs_for(Valley { name: "Test", story: "", sunset, best, homes }, forecast(lines))
}

expect pegs(pair()) == 3
expect pegs(pair(), best: 149) == 2
expect pegs(pair(washing: :socks)) == 1
expect pegs(pair(), sunset: 150) == 3
expect pegs(pair(), sunset: 149) == 0
expect pegs(pair(patience: 59)) == 0
expect pegs(pair()[..1]) == 0
