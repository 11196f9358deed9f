import ./geometry { Meters }
import ./score

fn progress(pegs: score.Pegs, lines: [(Meters, Meters)]) -> Progress {
  Progress { lines: lines.map(((from, to)) => Knots { from, to }), pegs }
}

fn sample() -> Saved {
  var save = Saved { last_played: 2 }
  save.valleys[2] = progress(2, [(63, 34), (29, 47)])
  save.valleys[1] = progress(3, [(12, 60)])
  save.valleys[21] = progress(1, [])
  save.valleys[3] = progress(0, [(33, 43)])
  save
}

test "all of a save that isn't damaged can be read, however it's spaced" (save: Saved) {
  expect remains_of(json.encode(save)) == save
  expect remains_of(json.pretty(json.encode(save))) == save
}

test "any character that's lost, added or changed costs at most the part that it's in" {
  (save, text) = (sample(), json.encode(sample()))
  for at in 0..text.size {
    for wrong in ["", "[", "]", "\{", "}", `"`, `\`, ",", ":", "0", "1", "2", "3", "x", "é"] {
      for removed in 0..=1 {
        remains = remains_of(text[..at] + wrong + text[at + removed..])
        if at >= `{"last_played":2,`.size { expect remains.last_played == 2 }
        for number, kept in save.valleys {
          entry = json.encode((number, kept))
          start = text.find_bytes(entry) else panic("the entry is in its save")
          if not (start <= at < start + entry.size) {
            expect remains.valleys.get(number) is some(it)
              and it.lines == kept.lines
              and it.pegs >= kept.pegs
          }
        }
      }
    }
  }
}

test "a save that's cut short, at either end, keeps just the entries that are still whole" {
  (save, text) = (sample(), json.encode(sample()))
  for at in 0..text.size {
    for part in [text[..at], text[at..]] {
      var whole = copy save.valleys
      whole.retain((number, kept) => part.contains(json.encode((number, kept))))
      expect remains_of(part).valleys == whole
    }
  }
}

test "whatever takes the place of one entry, the others are kept" (save: Saved, rubbish: Text) {
  (number, lost) = (save.valleys.keys().first() else return, save.valleys.values()[0])
  remains = remains_of(json.encode(save).replace(json.encode((number, lost)), rubbish))
  for other, kept in save.valleys {
    if other != number { expect remains.valleys.get(other) == kept }
  }
}
