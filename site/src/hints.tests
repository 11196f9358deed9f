import ./forecast { forecast }
import ./score { pegs_for }
import ./valleys

// Each pick is a line to try for the next household.
fn muddle(valley: Valley, picks: [u8]) -> Rigging {
  var rigging = Rigging()
  owners = valley.washers()
  for i, pick in picks {
    lines = solver.lines_for(valley, owners[i % owners.size])
    rigging.hang(lines[Int(pick) % lines.size]) catch _ { continue }
  }

  rigging
}

test "following the hints earns three pegs, from wherever they start" (
  number: valleys.ValleyNumber,
  picks: [u8; 8],
) {
  valley = valleys.numbered(number)
  var rigging = muddle(valley, picks)

  // No line has to come down or go up more than once.
  for _ in 0..2 * valley.washers().size {
    match next_step(valley, rigging) {
      :hang(line) => rigging.hang(line)
      :take_down(line) => rigging.take_down(line.owner())
      :perfect => break
    }
  }

  expect next_step(valley, rigging) == :perfect
  expect pegs_for(valley, forecast(rigging.lines)) == 3
}
