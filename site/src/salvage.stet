// What can still be read of a damaged save. The text may no longer be JSON, so each part of it is
// found and read by itself.
import json
import ./rigging { Rigging }
import ./saved { Progress, Saved }
import ./valley { Knots }
import ./valleys { ValleyNumber }

type Entry = (ValleyNumber, Progress)

// An entry's lists are only two deep. Trying every level of a far deeper nest would take minutes.
const deepest_entry = 8

pub fn remains_of(text: Str) -> Saved {
  Saved { last_played: last_played_in(text) else 1, valleys: gathered(entries_in(text)) }
}

fn last_played_in(text: Str) -> ValleyNumber? {
  member = (try text.cut_text(`"last_played"`).1).cut(',').0.cut('}').0
  json.try_decode<ValleyNumber>(try member.cut(':').1)
}

// A good entry's brackets match each other, whatever has happened to those around it.
fn entries_in(text: Str) -> List<Entry> {
  var entries = List<Entry>(), opened = List<Size>()
  for at, byte in text.bytes {
    if byte == '[' { opened.push(at) }
    if opened.size > deepest_entry { _ = opened.remove(0) }
    if byte == ']' and opened.pop() is some(start) {
      if json.try_decode<Entry>(text[start..at + 1]) is some(entry) { entries.push(entry) }
    }
  }

  entries
}

fn gathered(entries: [Entry]) -> Map<ValleyNumber, Progress> {
  // A valley keeps its pegs, whatever the other entries hold.
  claim every entry in entries {
    result.get(entry.0) is some(kept) and kept.pegs >= entry.1.pegs
  }

  // It keeps exactly its own lines and pegs, unless another entry has its number.
  claim every i, entry in entries {
    result.get(entry.0) == entry.1 or any j, other in entries { j != i and other.0 == entry.0 }
  }

  // A valley that has no entry starts afresh.
  claim every number, _ in result {
    any entry in entries { entry.0 == number }
  }

  var found = Map<ValleyNumber, Progress>()
  for (number, progress) in entries {
    found[number] = match found.get(number) {
      some(rival) => better_of(number, rival, progress)
      none => progress
    }
  }

  found
}

// Damage to an entry's number can give it another valley's. That valley's own lines are the ones
// that fit it.
fn better_of(number: ValleyNumber, a: Progress, b: Progress) -> Progress {
  lines = if fit(number, b.lines) > fit(number, a.lines) { b.lines } else { a.lines }
  Progress { lines, pegs: max(a.pegs, b.pegs) }
}

// Whether the lines can all be hung in the valley, and how many can.
fn fit(number: ValleyNumber, lines: [Knots]) -> (Bool, Size) {
  hung = Rigging.of(valleys.numbered(number), lines).lines.size
  (hung == lines.size, hung)
}
