// Searches for the best ways to string a valley. It hangs lines by the same rules as the player,
// though with any balloon or stone already on.
import ./forecast { forecast, last_finish }
import ./rigging { Rigging }
import ./valley { Line, Neighbor, Trinket, Valley }

// Every rigging that has all the washing dry at `finish`.
pub data Solutions { finish: Int, riggings: List<Rigging> = [] }

// The quickest riggings that leave nobody cross and nothing pink. It has none if they'd all take
// until after the deadline.
pub fn quickest(valley: Valley, deadline: Int) -> Solutions {
  // The search is smallest if it starts with the households that have the least choice.
  choices = valley.washers().map(owner => choices_for(valley, owner)).sorted_by(lines => lines.size)
  var best = Solutions { finish: deadline }
  search(Rigging(offers: valley.offers), choices, edit best)
  best
}

// Each of a household's lines, bare and with each kind of thing that the valley offers.
fn choices_for(valley: Valley, owner: Neighbor) -> List<Line> {
  bare = lines_for(valley, owner)
  kinds = Trinket.all.filter(kind => valley.offers.has(kind))
  bare + kinds.flat_map(kind => bare.map(line => line.holding(kind)))
}

// The bare lines that a household could put up if the valley were empty.
pub fn lines_for(valley: Valley, owner: Neighbor) -> List<Line> {
  hooks = valley.hooks()
  hooks
    .filter(from => from.owner == owner)
    .flat_map(from => hooks.filter_map(to => valley.line(from, to)))
    .filter(line => Rigging().having(line) is not none)
}

// Another line never dries anything sooner or takes out a stain, so the search gives up on a
// rigging as soon as anything is wrong with it.
fn search(rigging: Rigging, choices: [List<Line>], edit best: Solutions) {
  fates = forecast(rigging.lines)
  finish = last_finish(fates) else return
  if finish > best.finish { return }
  if fates.any(fate => fate.is_cross() or fate.stained_by is not none) { return }

  if choices.is_empty() {
    if finish < best.finish { best = Solutions { finish } }
    best.riggings.push(rigging)
    return
  }

  for line in choices[0] {
    if rigging.having(line) is some(next) { search(next, choices[1..], edit best) }
  }
}
