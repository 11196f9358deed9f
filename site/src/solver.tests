import ./fair
import ./score { pegs_for }
import ./valleys

// Every way to hang all the washing, with no shortcuts. This uses only rules that are proved, and
// nothing of the solver's.
pub fn all_riggings(valley: Valley) -> List<Rigging> {
  var riggings: List<Rigging> = [Rigging(offers: valley.offers)]
  for owner in valley.washers() {
    var next = List<Rigging>()
    for from in valley.hooks() {
      if from.owner != owner { continue }
      for to in valley.hooks() {
        line = valley.line(from, to) else continue
        for trinket in [none, some(Trinket.balloon), some(Trinket.stone)] {
          if trinket is some(kind) and not valley.offers.has(kind) { continue }
          next.append(riggings.filter_map(rigging => rigging.having(line.holding(trinket))))
        }
      }
    }

    riggings = next
  }

  riggings
}

// Every legal rigging, with any of the washing still in its basket.
pub fn all_starts(valley: Valley) -> List<Rigging> {
  var riggings: List<Rigging> = [Rigging(offers: valley.offers)]
  for owner in valley.washers() {
    lines = lines_for(valley, owner)
      .flat_map(line => [line, line.holding(:balloon), line.holding(:stone)])
    riggings += riggings.flat_map(rigging => lines.filter_map(line => rigging.having(line)))
  }

  riggings
}

fn expect_best_is_found(valley: Valley) {
  perfect = all_riggings(valley).filter(it => pegs_for(valley, forecast(it.lines)) == 3)
  expect not perfect.is_empty()
  expect perfect.all(it => last_finish(forecast(it.lines)) == valley.best)

  found = quickest(valley, valley.sunset).riggings
  expect found.size == perfect.size
  expect perfect.all(a => found.any(b => a.lines.all(line => b.lines.has(line))))
}

test "in all 999 valleys, nothing beats the best time, and the search finds all that equal it" {
  set_time_limit(5m)
  for number in 1..=valleys.last_number { expect_best_is_found(valleys.numbered(number)) }
}

test "at the fair, nothing beats the best time, and the search finds all that equal it" {
  set_time_limit(2m)
  for valley in fair.all { expect_best_is_found(valley) }
}

// These were counted by a separate program, which used exact fractions.
expect valleys.first_chapter.map(valley => all_riggings(valley).size)
  == [12, 16, 36, 17, 57, 77, 577, 731]

test "there's no solution if the deadline is too early" {
  valley = valleys.first_chapter[0]
  expect quickest(valley, valley.best - 1).riggings.is_empty()
}
