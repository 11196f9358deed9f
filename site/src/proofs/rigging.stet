// Why a shift never leaves more trinkets out than are offered.
part of rigging

proof fn shifts_add_nothing(rigging: Rigging, shift: Shift, kind: Trinket) {
  require rigging.permits(shift)
  claim shift.outcome(rigging.lines).count(line => line.trinket == kind)
    <= rigging.offers.count(it => it == kind)

  // It's as though the trinket were taken off one line, and then tied to the other.
  spec untied = Shift { ..shift, to: none }.outcome(rigging.lines)
  spec after = shift.outcome(rigging.lines)
  if rigging.lines.find_where(line => shift.from == line.from.owner) is some(at) {
    one_line_changes(rigging.lines, untied, at, kind)
  }

  if rigging.lines.find_where(line => shift.to == line.from.owner) is some(at) {
    one_line_changes(untied, after, at, kind)
  }
}

proof fn one_line_changes(before: [Line], after: [Line], at: Size, kind: Trinket) {
  require at < before.size and after.size == before.size
  require every i, line in before { i == at or after[i] == line }
  claim after.count(line => line.trinket == kind) - Int(after[at].trinket == kind)
    == before.count(line => line.trinket == kind) - Int(before[at].trinket == kind)
}
