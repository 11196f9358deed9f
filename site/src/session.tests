// Plays generated sessions on the page and on a plain model, and compares them after each step.
import random { Rng }
import test_tabs { BrowserTab, TabStorageArea, css, open_tab }
import ./forecast { forecast }
import ./player { advice, free, go_to, hook, offers, pegs_won, stacked_valley }
import ./rigging { Rigging }
import ./score { pegs_for }
import ./screen { expect_stringing }
import ./valley { Hook, Knots, Line, Neighbor, Trinket, Valley }
import ./valleys
import ./words

with test_tabs

// A number picks one of the hooks, lines or valleys that there are to choose from.
type Step =
  | join(u8, u8)
  | hang(u8)
  | hang_the_rest
  | take_down(u8)
  | put_back(u8)
  | shift(u8, u8)
  | start_over
  | undo
  | redo
  | play
  | go_to(u8)
  | reload
  | close_and_open
  | change_tab

// The first is simple, the second opens with a circle, the third is made up, and the rest are at
// the fair.
const numbers = [1, 4, 77, 1003, 1004]

// What a tab keeps to itself. `past` and `future` are what Undo and Redo would bring back, and
// `seen` has each line that was up before one of its steps, oldest first.
data Seat {
  number: Int,
  past: List<Rigging> = [],
  future: List<Rigging> = [],
  seen: List<Line> = [],
}

// `seats[0]` is the tab in use.
data Model {
  seats: List<Seat> = [Seat { number: 1 }, Seat { number: 1 }],
  last_played: Int = 1,
  riggings: Map<Int, Rigging> = Map(),
  pegs: Map<Int, Int> = Map(),
}

fn Model.valley(self) -> Valley { valleys.numbered(@seats[0].number) }

fn Model.rigging(self, seat: Size = 0) -> Rigging {
  valley = valleys.numbered(@seats[seat].number)
  @riggings.get(@seats[seat].number) else Rigging.of(valley, valley.opening)
}

fn Model.restring(edit self, next: Rigging) {
  now = @rigging()
  if Set.of(next.knots()) == Set.of(now.knots()) { return }
  @seats[0].past.push(now)
  @seats[0].future.clear()
  @riggings[@seats[0].number] = next
}

// The last line that each load in a basket had, in the order of the list.
fn Model.offered(self, seat: Size = 0) -> List<Line> {
  up = @rigging(seat: seat).lines
  Neighbor.all
    .filter(owner => up.all(line => line.from.owner != owner))
    .filter_map(owner => @seats[seat].seen.last_where(line => line.from.owner == owner))
}

// A line goes back if it could be hung afresh along with all those that are up.
fn put_back(tab: BrowserTab, edit model: Model, line: Line) {
  press(tab, label_for(line))
  knots = model.rigging().knots() + [line.knots()]
  next = Rigging.of(model.valley(), knots)
  is_allowed = next.knots() == knots
  expect advice(tab).contains("can't go back") == not is_allowed
  if is_allowed { model.restring(next) }
}

fn label_for(line: Line) -> Text {
  bare = "Put back {line.from.at.height}–{line.to.at.height}"
  match line.trinket {
    some(:balloon) => "{bare} with a balloon"
    some(:stone) => "{bare} with a stone"
    none => bare
  }
}

// The line that's meant by picking two hooks, as README.md tells it.
fn Model.meant_by(self, first: Hook, second: Hook) -> Line? {
  held = @rigging().lines.first_where(line => line.from == first or line.to == first)
  if first == second or held?.from == second { return none }
  if held is some(line) {
    return if second.owner == line.from.owner {
      Line { ..line, from: second }
    } else {
      Line { ..line, to: second }
    }
  }

  if @valley().line(first, second) is some(line) { line } else { @valley().line(second, first) }
}

fn Model.after_joining(self, first: Hook, second: Hook) -> Rigging? {
  line = try @meant_by(first, second)
  @rigging().having(Line { ..line, trinket: @rigging().line_of(line.from.owner)?.trinket })
}

// What the valley offers, less what's on the lines.
fn Model.free(self) -> List<Trinket> {
  var left = @valley().offers
  for line in @rigging().lines {
    if line.trinket is some(kind) {
      _ = left.remove(left.find(kind) else panic("too many are out"))
    }
  }

  left
}

// A step is allowed if all the lines could be hung afresh as it leaves them.
fn Model.after_shifting(self, kind: Trinket, from: Line?, to: Line?) -> Rigging? {
  if to?.trinket is not none { return none }
  knots = @rigging().lines.map(line => Knots {
    ..line.knots(),
    trinket: if line == to { some(kind) } else if line == from { none } else { line.trinket },
  })

  next = Rigging.of(@valley(), knots)
  if next.knots() == knots { next } else { none }
}

// The first number picks one of the trinkets, and the second a line for it or else the stall.
fn shift(tab: BrowserTab, edit model: Model, first: u8, second: u8) {
  lines = model.rigging().lines
  var sources = List<(Trinket, Line?)>(), targets = lines.map(line => some(line))
  for kind in model.free() { sources.push((kind, none)) }
  for line in lines { sources.push((line.trinket else continue, line)) }
  (kind, from) = pick(sources, first) else return
  if from is not none { targets.push(none) }
  to = pick(targets, second) else return

  press(
    tab,
    if from is some(line) {
      "The {kind.name} on {line.owner().label}'s line"
    } else {
      css("#free-{kind.name}")
    },
  )
  for line in lines {
    expect tab.count(css(".willing[data-owner={line.owner().name}]"))
      == if model.after_shifting(kind, from, line) is none { 0 } else { 1 }
  }

  next = model.after_shifting(kind, from, to) else model.rigging()
  target: Text = if to is some(line) { hook(line.to.at.height) } else { "Take it off" }
  tab.focus(target)
  expect_stringing(tab, model.valley(), next)
  press(tab, target)
  tab.press("escape")
  model.restring(next)
}

// The hooks that would take the rope glow, and the page shows the outcome before it's tied.
fn join(tab: BrowserTab, edit model: Model, first: Hook, second: Hook) {
  tab.press_in(hook(first.at.height), "enter")
  open = model.valley().hooks().filter(it => model.after_joining(first, it) is not none)
  expect tab.texts(css(".hook.open")) == open.map(it => "{it.at.height}")

  next = model.after_joining(first, second) else model.rigging()
  tab.focus(hook(second.at.height))
  expect_stringing(tab, model.valley(), next)
  tab.press_in(hook(second.at.height), "enter")
  tab.press("escape")
  model.restring(next)
}

// Most pairs of hooks are refused, so these are needed to get anywhere.
fn allowed_lines(model: Model) -> List<Line> {
  (valley, rigging) = (model.valley(), model.rigging())
  valley.hooks()
    .flat_map(from => valley.hooks().filter_map(to => valley.line(from, to)))
    .filter(line => rigging.having(line) is not none)
}

fn pick<T: Copy>(choices: [T], number: u8) -> T? {
  if choices.is_empty() { none } else { choices[Int(number) % choices.size] }
}

fn press(tab: BrowserTab, button: Str) { tab.press_in(button, "enter") }

fn take_step(edit tabs: List<BrowserTab>, edit model: Model, step: Step) {
  (tab, valley, rigging) = (copy tabs[0], model.valley(), model.rigging())
  number = model.seats[0].number
  model.seats[0].seen.extend(rigging.lines)
  match step {
    :join(a, b) => if (pick(valley.hooks(), a), pick(valley.hooks(), b)) is (some(from), some(to)) {
      join(tab, edit model, from, to)
    }
    :hang(n) => if pick(allowed_lines(model), n) is some(line) {
      join(tab, edit model, line.from, line.to)
    }
    :hang_the_rest => for owner in valley.washers() {
      if rigging.line_of(owner) is not none { continue }
      line = allowed_lines(model).first_where(it => it.owner() == owner) else continue
      join(tab, edit model, line.from, line.to)
    }
    :take_down(n) => if pick(rigging.lines, n) is some(line) {
      press(tab, "Take down {words.laundry_on(line)}")
      var next = copy rigging
      next.take_down(line.owner())
      model.restring(next)
    }
    :put_back(n) => if pick(model.offered(), n) is some(line) { put_back(tab, edit model, line) }
    :shift(a, b) => shift(tab, edit model, a, b)
    :start_over => {
      if not tab.is_disabled("Start over") { press(tab, "Start over") }
      model.restring(Rigging.of(valley, valley.opening))
    }
    :undo => if model.seats[0].past.pop() is some(earlier) {
      press(tab, "Undo")
      model.seats[0].future.push(rigging)
      model.riggings[number] = earlier
    }
    :redo => if model.seats[0].future.pop() is some(later) {
      press(tab, "Redo")
      model.seats[0].past.push(rigging)
      model.riggings[number] = later
    }
    :play => if rigging.lines.size == valley.washers().size {
      press(tab, "Start the afternoon")
      press(tab, "Skip to sunset")
      press(tab, "Restring")
      model.riggings[number] = rigging
      earned = pegs_for(valley, forecast(rigging.lines))
      model.pegs[number] = max(earned, model.pegs.get(number) else 0)
    }
    :go_to(n) => if pick(numbers, n) is some(next) {
      go_to(tab, next)
      model.last_played = next
      if next != number { model.seats[0] = Seat { number: next } }
    }
    :reload => {
      tab.reload()
      model.seats[0] = Seat { number }
    }
    :close_and_open => {
      tab.close()
      tabs[0] = open_tab("/")
      model.seats[0] = Seat { number: model.last_played }
    }
    :change_tab => {
      tabs.swap(0, 1)
      model.seats.swap(0, 1)
    }
  }
}

fn play_session(steps: [Step]) {
  var tabs: List<BrowserTab> = [open_tab("/"), open_tab("/")], model = Model {}
  for step in steps {
    lines_before = Set.of(model.rigging(seat: 1).knots())
    take_step(edit tabs, edit model, step)

    // The other tab can't undo over a change to its own valley's lines, and keeps its Undo
    // otherwise.
    if step != :change_tab and Set.of(model.rigging(seat: 1).knots()) != lines_before {
      model.seats[1] = Seat { number: model.seats[1].number }
    }

    for i, tab in tabs {
      seat = model.seats[i]
      valley = valleys.numbered(seat.number)
      expect tab.texts(css("h2")) == ["{valleys.label(seat.number)}. {valley.name}"]
      expect_stringing(tab, valley, model.rigging(seat: i))
      expect free(tab).sum(label => if label.starts_with("2") { 2 } else { 1 })
        == valley.offers.size - model.rigging(seat: i).lines.count(line => line.trinket is not none)
      expect offers(tab) == model.offered(seat: i).map(it => "{it.owner().name}: {label_for(it)}")
      expect tab.is_disabled("Undo") == seat.past.is_empty()
      expect tab.is_disabled("Redo") == seat.future.is_empty()

      // Only what's saved in :unsent outlasts a browser that's killed. A tab may keep its valley's
      // number to itself, and nothing more.
      expect tab.stored_keys(:local) == [] and tab.stored_keys(:device) == []
      for area in [TabStorageArea.session, :tab] {
        expect tab.stored_keys(area).all(key => tab.stored(area, key) == "{seat.number}")
      }
    }
  }

  expect pegs_won(tabs[1], numbers) == numbers.map(number => model.pegs.get(number) else 0)
}

fn draw_step(edit rng: Rng) -> Step {
  (a, b) = (u8(rng.below(256)), u8(rng.below(256)))
  steps: List<Step> = [
    :join(a, b), :join(a, b), :hang(a), :hang(a), :hang_the_rest, :hang_the_rest, :take_down(a),
    :start_over, :undo, :undo, :redo, :play, :play, :go_to(a), :reload, :change_tab,
    :close_and_open,
  ]
  steps[rng.below(steps.size)]
}

// A session takes some seconds, so these come from a few seeds. Widen the range for a longer
// search.
test "two tabs agree with a plain model, whatever is done in them" {
  set_time_limit(3m)
  var rng = random.new(each(0..8))
  var steps = List<Step>()
  for _ in 0..24 { steps.push(draw_step(edit rng)) }

  play_session(steps)
}

test "two tabs in one fair valley agree with the model, wherever its balloons and stones go" {
  set_time_limit(5m)
  seed = each(0..6)
  var rng = random.new(seed)
  fair = Step.go_to(u8(3 + seed % 2))
  var steps: List<Step> = [fair, :change_tab, fair, :hang_the_rest]
  for _ in 0..14 {
    steps.push(:shift(u8(rng.below(256)), u8(rng.below(256))))
    other = draw_step(edit rng)
    if other is not :go_to(_) { steps.push(other) }
  }

  play_session(steps)
}

test "two tabs in one valley agree with the model, as lines come down and are put back" {
  set_time_limit(5m)
  seed = each(0..5)
  var rng = random.new(seed)
  valley = Step.go_to(u8(seed))
  var steps: List<Step> = [valley, :change_tab, valley, :hang_the_rest]
  for _ in 0..7 {
    (a, b) = (u8(rng.below(256)), u8(rng.below(256)))
    between: List<Step> = [:hang(b), :hang(b), :shift(b, a), :start_over, :undo, :take_down(b)]
    steps.extend([:shift(a, b), :take_down(a), between[rng.below(between.size)], :put_back(b)])
    other = draw_step(edit rng)
    if other is not :go_to(_) { steps.push(other) }
  }

  play_session(steps)
}

test "a tab's offers outlast what another does elsewhere, but not its putting a line back here" {
  set_time_limit(3m)
  play_session([
    :hang_the_rest, :take_down(0), :change_tab, :go_to(1), :take_down(0), :put_back(0), :go_to(0),
    :take_down(0), :change_tab, :take_down(0), :go_to(0), :put_back(0), :change_tab, :put_back(0),
  ])
}

test "two tabs earn pegs in different valleys, and neither loses the other's" {
  set_time_limit(3m)
  play_session([
    :hang_the_rest, :change_tab, :go_to(2), :hang_the_rest, :change_tab, :play, :change_tab, :play,
    :take_down(0), :undo, :redo, :change_tab, :start_over, :reload, :go_to(0),
  ])
}

test "a tab keeps to its valley, however it came there and whatever the other does" {
  set_time_limit(3m)
  var steps = List<Step>()
  for mine in [Step.go_to(0), :reload, :close_and_open] {
    for theirs in [Step.go_to(2), :reload, :close_and_open] {
      steps.extend([:go_to(1), :change_tab, mine, :change_tab, theirs, :change_tab, :reload])
    }
  }

  play_session(steps)
}

// What a tab can be in the middle of.
type Activity = afternoon | rope_in_hand | hint

test "whatever another tab does, this one carries on unless its own lines were changed" {
  set_time_limit(3m)
  tab = stacked_valley()
  var tabs: List<BrowserTab> = [open_tab("/"), tab], model = Model {}
  lines = [Knots { from: 12, to: 60 }, Knots { from: 37, to: 49 }, Knots { from: 32, to: 28 }]
  model.riggings[1] = Rigging.of(model.valley(), lines)
  at_rest = advice(tab)

  match Activity.all[each(0..Activity.all.size)] {
    :afternoon => {
      press(tab, "Start the afternoon")
      tab.type("Time of day", "100")
    }
    :rope_in_hand => press(tab, hook(52))
    :hint => press(tab, "Hint")
  }

  expect advice(tab) != at_rest
  screen = tab.screen()

  // The other tab works in a different valley, or in this one.
  steps: List<Step> = if each(true, false) {
    [:go_to(1), :play, :take_down(0), :put_back(0), :undo, :redo, :start_over, :reload, :go_to(0)]
  } else {
    [:play, :reload, :join(0, 6), :join(2, 1)]
  }

  for step in steps {
    take_step(edit tabs, edit model, step)
    if Set.of(model.rigging(seat: 1).knots()) == Set.of(lines) {
      expect tab.screen() == screen
    } else {
      expect advice(tab) == at_rest
    }
  }
}
