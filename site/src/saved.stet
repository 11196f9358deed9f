// What the browser keeps between visits.
import json { Json }
import page { StorageArea }
import storage
import ./game
import ./salvage
import ./score { Pegs }
import ./valley { Knots }
import ./valleys { ValleyNumber }

// `pegs` is the most that any afternoon in the valley has earned.
pub data Progress is Json { lines: List<Knots>, pegs: Pegs = 0 }

pub data Saved is Json {
  last_played: ValleyNumber = 1,
  valleys: Map<ValleyNumber, Progress> = Map(),
}

// A slot that falls back on whatever can be read of a damaged save. The text is read twice, because
// a slot only sets aside what it can't read at all.
helper salvaging_slot(area: StorageArea, default: Saved) {
  live remains = storage.slot(
    "laundry",
    default,
    from_text: text => some(salvage.remains_of(text)),
    area: area,
    on.outside_change: game.notice_outside_change(),
  )

  live whole = storage.slot(
    "laundry",
    @remains.value,
    from_text: read_whole,
    area: area,
    on.outside_change: game.notice_outside_change(),
  )

  pub live is_damaged = @whole.is_unreadable
  pub live is_empty = @remains.found is none

  // If the damage comes while the tab is open, `whole` keeps what it last read, and the remains may
  // be newer than that. After a save that failed, it's the other way round.
  live newer = if @is_damaged and not @whole.has_failed { @remains.value } else { Saved {} }
  pub live value = @whole.value.updated_from(@newer)

  pub fn change(make_change: pure fn(edit Saved)) {
    // This tab may not have heard of the newest text.
    @remains.read_again()
    @whole.read_again()
    rescued = copy @newer
    @whole.change(saved => {
      saved = saved.updated_from(rescued)
      make_change(edit saved)
    })
  }
}

// A name that isn't known counts as damage, or a misspelled one would lose its value unnoticed.
fn read_whole(text: Str) -> Saved? {
  json.decode_saved<Saved>(text) catch _ { return none }
}

// Earlier versions saved here. It stands in until this one first saves, and is never written.
live old_slot = salvaging_slot(:local, Saved {})

// Of the browser's areas, only :unsent outlasts a crash.
live slot = salvaging_slot(:unsent, @old_slot.value)

pub live is_damaged = @slot.is_damaged or (@slot.is_empty and @old_slot.is_damaged)
pub live last_played = @slot.value.last_played
pub live played = @slot.value.valleys.keys().sorted()

// The valley that this tab is showing, for a reload to come back to. No other tab can write here.
live tab_slot = storage.slot("laundry.shown", @last_played, area: :tab, shows_notice: false)
pub live valley_to_open = @tab_slot.value

// This runs as the page opens too, since a tab has a valley before the player chooses one.
task remember_valley_shown {
  restart on game.number

  @tab_slot.set(game.number)
}

// It's none if the player has yet to change anything in this valley.
pub fn lines_in(number: ValleyNumber) -> List<Knots>? { @slot.value.valleys.get(number)?.lines }

pub fn pegs_in(number: ValleyNumber) -> Pegs { @slot.value.valleys.get(number)?.pegs else 0 }

pub fn visit(number: ValleyNumber) { @slot.change(saved => saved.last_played = number) }

pub fn keep(number: ValleyNumber, lines: List<Knots>, pegs: Pegs = 0) {
  @slot.change(saved => saved.record(number, lines, pegs))
}

fn Saved.updated_from(take self, newer: Saved) -> Saved {
  // Each valley gets the newer lines and the more pegs, or stays as it was if it has nothing newer.
  claim every number: ValleyNumber {
    match newer.valleys.get(number) {
      some(theirs) => result.valleys.get(number) is some(it)
        and it.lines == theirs.lines
        and it.pegs == max(theirs.pegs, @valleys.get(number)?.pegs else 0)
      none => result.valleys.get(number) == @valleys.get(number)
    }
  }

  var updated = self
  for number, progress in newer.valleys { updated.record(number, progress.lines, progress.pegs) }

  updated
}

fn Saved.record(edit self, number: ValleyNumber, lines: List<Knots>, pegs: Pegs) {
  spec earlier = (old @valleys).get(number)?.pegs else 0
  claim @valleys.get(number) is some(it) and it.lines == lines and it.pegs == max(pegs, earlier)
  claim every other: ValleyNumber {
    other == number or @valleys.get(other) == (old @valleys).get(other)
  }

  claim @last_played == old @last_played

  // A worse afternoon never takes a peg away, in this valley or any other.
  claim every other, before in old @valleys {
    @valleys.get(other) is some(now) and now.pegs >= before.pegs
  }

  most = max(pegs, @valleys.get(number)?.pegs else 0)
  @valleys[number] = Progress { lines, pegs: most }
}
