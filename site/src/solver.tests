import ./score { pegs_for }
import ./valleys

// Every way to hang all the washing, with no shortcuts.
fn all_riggings(valley: Valley) -> List<Rigging> {
  var riggings: List<Rigging> = [Rigging()]
  for owner in valley.washers() {
    lines = lines_for(valley, owner)
    riggings = riggings.flat_map(rigging => lines.filter_map(line => rigging.having(line)))
  }

  riggings
}

test "the search finds just the riggings that earn three pegs" {
  for valley in valleys.all {
    perfect = all_riggings(valley).filter(it => pegs_for(valley, forecast(it.lines)) == 3)
    found = quickest(valley, valley.sunset).riggings
    expect found.size == perfect.size
    expect perfect.all(a => found.any(b => a.lines.all(line => b.lines.has(line))))
  }
}

// These were counted by a separate program, which used exact fractions.
expect valleys.all.map(valley => all_riggings(valley).size) == [12, 16, 36, 17, 57, 77, 577, 731]

test "there's no solution if the deadline is too early" {
  valley = valleys.all[0]
  expect quickest(valley, valley.best - 1).riggings.is_empty()
}
