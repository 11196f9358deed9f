// The last line that each load had, so that it can be put back from its basket.
import ./rigging { Rigging }
import ./valley { Line, Neighbor }

pub type LastLines { by_owner: Map<Neighbor, Line> = Map() }
  // Nobody is ever offered a neighbor's line.
  claim every owner, line in @by_owner { line.from.owner == owner }

pub fn LastLines.new() -> LastLines {
  claim result.by_owner.is_empty()

  LastLines {}
}

// Takes note of the lines that are up, before they change.
pub fn LastLines.remember(edit self, rigging: Rigging) {
  claim every line in rigging.lines { @by_owner.get(line.from.owner) == line }

  // A load that's in its basket keeps what it had, whatever the others do.
  claim every owner: Neighbor {
    if rigging.line_of(owner) is none { @by_owner.get(owner) == (old @by_owner).get(owner) }
  }

  for line in rigging.lines { @by_owner[line.owner()] = line }
}

// It's none if the household's line is up, or if it has had none.
pub fn LastLines.offer(self, rigging: Rigging, owner: Neighbor) -> Line? {
  claim if rigging.line_of(owner) is none { result == @by_owner.get(owner) } else { result is none }
  claim if result is some(line) { line.from.owner == owner }

  if rigging.line_of(owner) is not none { return none }
  @by_owner.get(owner)
}
