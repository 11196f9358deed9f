// The story of an afternoon, in sentences.
import ./forecast { Fate, last_finish }
import ./valley { Neighbor }
import ./words

// Red dye takes this many minutes to show. No load dries faster, so it always has time to.
const minutes_to_stain = 15

pub data Entry { minute: Int, text: Text }

pub fn looks_pink(fate: Fate, minute: Int) -> Bool {
  fate.stained_by is not none and minute >= minutes_to_stain
}

pub fn looks_cross(fate: Fate, minute: Int) -> Bool {
  fate.is_cross() and minute > (fate.line.load.patience else 0)
}

// All that happens, in order. Things that happen in the same minute share an entry.
pub fn entries(fates: [Fate]) -> List<Entry> {
  var diary: List<Entry> = [Entry { minute: 0, text: "It's noon, and the washing is out." }]
  for entry in fates.flat_map(fate => entries_for(fate, fates)).sorted_by(it => it.minute) {
    edit latest = diary[diary.size - 1]
    if latest.minute == entry.minute { latest.text += " {entry.text}" } else { diary.push(entry) }
  }

  diary
}

fn entries_for(fate: Fate, fates: [Fate]) -> List<Entry> {
  laundry = words.laundry_on(fate.line)
  var found = List<Entry>()
  if fate.stained_by is not none {
    found.push(Entry { minute: minutes_to_stain, text: "{laundry} are turning pink." })
  }

  if fate.is_cross() and fate.line.load.patience is some(patience) {
    found.push(Entry {
      minute: patience + 1,
      text: "{fate.owner().label} has had enough of the drips.",
    })
  }

  if fate.spell is some(spell) {
    freed = forecast.waiting_for(fate, fates).map(it => words.laundry_on(it.line))
    ending = if freed.is_empty() { "" } else { ", so {words.listed(freed)} can start" }
    found.push(Entry { minute: spell.finish, text: "{laundry} are dry{ending}." })
  }

  found
}

// How it all turned out.
pub fn summary(fates: [Fate], sunset: Int) -> Text {
  var sentences: List<Text> = [how_it_dried(fates, sunset)]
  cross = owners(fates, fate => fate.is_cross())
  if not cross.is_empty() {
    sentences.push("The drips went on too long for {words.names(cross)}.")
  }

  pink = fates.filter(fate => fate.stained_by is not none).map(fate => words.laundry_on(fate.line))
  if not pink.is_empty() { sentences.push("{words.listed(pink)} came in pink.") }
  sentences.join(" ")
}

fn how_it_dried(fates: [Fate], sunset: Int) -> Text {
  if last_finish(fates) is some(finish) and finish <= sunset {
    return "Everything was dry by {words.clock(finish)}."
  }

  wet = owners(fates, fate => not fate.is_dry_by(sunset))
  "{words.names(wet)} still had wet washing at sunset."
}

fn owners(fates: [Fate], is_wanted: fn(Fate) -> Bool) -> List<Neighbor> {
  fates.filter(is_wanted).map(fate => fate.owner())
}
