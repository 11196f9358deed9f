import ./fair
import ./forecast { forecast }
import ./score { pegs_for }
import ./tying
import ./valley { Knots, Trinket }
import ./valleys

// Each pick is a line to try for the next household.
fn muddle(valley: Valley, picks: [u8]) -> Rigging {
  var rigging = Rigging(offers: valley.offers)
  owners = valley.washers()
  for i, pick in picks {
    lines = solver.lines_for(valley, owners[i % owners.size])
    rigging.hang(lines[Int(pick) % lines.size]) catch _ { continue }
  }

  rigging
}

test "following the hints earns three pegs, from wherever they start" (
  number: valleys.ValleyNumber,
  picks: [u8; 8],
) {
  valley = valleys.numbered(number)
  var rigging = muddle(valley, picks)

  // No line has to come down or go up more than once, and no trinket has to come off or go on
  // twice.
  for _ in 0..2 * (valley.washers().size + valley.offers.size) {
    hint = next_step(valley, rigging)
    if hint == :perfect { break }
    follow(hint, valley, edit rigging)
  }

  expect next_step(valley, rigging) == :perfect
  expect pegs_for(valley, forecast(rigging.lines)) == 3
}

fn all_orders(lines: [Knots]) -> List<List<Knots>> {
  first = lines.first() else return [[]]
  all_orders(lines[1..])
    .flat_map(rest => List.filled_by(lines.size, at => rest[..at] + [first] + rest[at..]))
}

// Does as a player would, who hangs a line by picking the two hooks that the hint names.
fn follow(hint: Hint, valley: Valley, edit rigging: Rigging) {
  match hint {
    :hang(line) => {
      anchor = tying.anchor_for(rigging, line.from)
      :allowed(_, next) = tying.attempt(valley, rigging, anchor, line.to) else panic("it's refused")
      expect next.lines.has(line)
      rigging = next
    }
    :take_down(line) => rigging.take_down(line.owner())
    :shift(shift) => rigging.shift(shift)
    :perfect => {}
  }
}

test "at the fair, following the hints earns three pegs from every legal start" {
  set_time_limit(5m)
  valley = fair.all[each(0..8)]
  goals = solver.quickest(valley, valley.best).riggings

  // The order in which the lines went up decides which is the first to come down. That could only
  // lead round in a circle if there were two goals to be torn between.
  starts = solver.all_starts(valley).flat_map(it => if goals.size == 1 {
    [it]
  } else {
    all_orders(it.knots()).map(knots => Rigging.of(valley, knots))
  })

  var steps_left = Map<List<Knots>, Int>()
  for start in starts {
    var rigging = copy start, path = List<List<Knots>>()
    while not steps_left.has(rigging.knots()) {
      hint = step_toward(goals, rigging)
      if hint == :perfect {
        expect pegs_for(valley, forecast(rigging.lines)) == 3
        steps_left[rigging.knots()] = 0
      } else {
        expect not path.has(rigging.knots())
        path.push(rigging.knots())
        follow(hint, valley, edit rigging)
      }
    }

    known = steps_left.get(rigging.knots()) else panic("the loop ends at one that's known")
    for i, knots in path { steps_left[knots] = known + path.size - i }
  }

  // That's no more than taking each line down and hanging it, and two steps for each trinket.
  expect steps_left.all((_, steps) => steps <= 2 * (valley.washers().size + valley.offers.size))
}
