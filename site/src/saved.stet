// What the browser keeps between visits.
import json { Json }
import storage
import ./game
import ./score { Pegs }
import ./valley { Knots }
import ./valleys { ValleyNumber }

// `pegs` is the most that any afternoon in the valley has earned.
data Progress is Json { lines: List<Knots>, pegs: Pegs = 0 }
data Saved is Json { last_played: ValleyNumber = 1, valleys: Map<ValleyNumber, Progress> = Map() }

// Earlier versions saved here. It stands in until this one first saves, and is never written.
live old_slot = storage.slot("laundry", Saved {}, on.outside_change: game.notice_outside_change())

// Of the browser's areas, only :unsent outlasts a crash.
live slot = storage.slot(
  "laundry",
  @old_slot.value,
  area: :unsent,
  on.outside_change: game.notice_outside_change(),
)

pub live last_played = @slot.value.last_played
pub live played = @slot.value.valleys.keys().sorted()

// The valley that this tab is showing, for a reload to come back to. No other tab can write here.
live tab_slot = storage.slot("laundry.shown", @last_played, area: :tab, shows_notice: false)
pub live valley_to_open = @tab_slot.value

// This runs as the page opens too, since a tab has a valley before the player chooses one.
task remember_valley_shown {
  restart on game.number

  @tab_slot.set(game.number)
}

// It's none if the player has yet to change anything in this valley.
pub fn lines_in(number: ValleyNumber) -> List<Knots>? { @slot.value.valleys.get(number)?.lines }

pub fn pegs_in(number: ValleyNumber) -> Pegs { @slot.value.valleys.get(number)?.pegs else 0 }

pub fn visit(number: ValleyNumber) { @slot.change(saved => saved.last_played = number) }

pub fn keep(number: ValleyNumber, lines: List<Knots>, pegs: Pegs = 0) {
  @slot.change(saved => saved.record(number, lines, pegs))
}

fn Saved.record(edit self, number: ValleyNumber, lines: List<Knots>, pegs: Pegs) {
  spec earlier = (old @valleys).get(number)?.pegs else 0
  claim @valleys.get(number) is some(it) and it.lines == lines and it.pegs == max(pegs, earlier)
  claim every other: ValleyNumber {
    other == number or @valleys.get(other) == (old @valleys).get(other)
  }

  claim @last_played == old @last_played

  // A worse afternoon never takes a peg away, in this valley or any other.
  claim every other, before in old @valleys {
    @valleys.get(other) is some(now) and now.pegs >= before.pegs
  }

  most = max(pegs, @valleys.get(number)?.pegs else 0)
  @valleys[number] = Progress { lines, pegs: most }
}
