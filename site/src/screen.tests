// Reads the map, the list and the afternoon back from the page, and compares them with the rules
// that are proved. The other page tests have answers that were worked out by hand, for a few
// riggings. These try many.
import test_tabs { BrowserTab, css }
import ./forecast { Fate, drips_on, forecast }
import ./player { advice, open_knots, times_below_map }
import ./rigging { Rigging }
import ./score { pegs_for }
import ./solver { all_riggings }
import ./valley { Hook, Line, Valley }
import ./valleys
import ./words { clock }

with test_tabs

fn spot(hook: Hook) -> Text { "{Int(hook.at.x) * 10} {Int(hook.at.y) * 10}" }

fn shows(tab: BrowserTab, selector: Str) -> Bool { tab.count(css(selector)) > 0 }

// The lines, drips, circles and washing at this many minutes after noon.
fn expect_map(tab: BrowserTab, fates: [Fate], minute: Int) {
  expect tab.count(css(".rope")) == fates.size
  expect tab.count(css(".halo")) == fates.count(fate => not fate.circle.is_empty())
  circles = Set.of(fates.filter(fate => not fate.circle.is_empty()).map(fate => fate.circle))
  expect tab.count(css(".circle-sign")) == circles.size

  expect tab.count(css(".trinket")) == fates.count(fate => fate.line.trinket is not none)

  var drips = 0, rings = 0
  for fate in fates {
    (name, from, to) = (fate.owner().name, spot(fate.line.from), spot(fate.line.to))
    rope = player.rope(tab, name) else ""
    expect rope.starts_with("M {from} ") and rope.ends_with(" L {to}")
    expect rope.split('M').list().size - 2 == fates.count(it => drips_on(it.line, fate.line))
    expect shows(tab, ".halo[d='M {from} L {to}']") == not fate.circle.is_empty()

    if fate.line.trinket is some(kind) {
      expect shows(tab, ".trinket.{kind.name}[data-owner={name}]")
    }

    washing = ".washing[data-owner={name}]"
    expect shows(tab, "{washing} .{fate.line.load.washing.name}")
    expect shows(tab, "{washing} .dry") == fate.is_dry_by(minute)
    expect shows(tab, "{washing} .pink") == (fate.stained_by is not none and minute >= 15)

    for lower in fates {
      if not drips_on(fate.line, lower.line) { continue }
      if fate.circle.has(lower.owner()) { rings += 1 }

      // The upper washing is drawn over the lower, unless it never dries.
      if fate.spell is not none {
        expect shows(tab, ".washing[data-owner={lower.owner().name}] ~ {washing}")
      }

      if fate.is_dry_by(minute) { continue }
      drips += 1
      drip = ".drip[data-upper={name}][data-lower={lower.owner().name}]"
      expect shows(tab, drip)
      expect shows(tab, "{drip}.dyed") == (fate.line.load.washing.dye == :red)
    }
  }

  expect tab.count(css(".drip")) == drips
  expect tab.count(css(".alarm-ring")) == rings
}

fn expected_outlook(valley: Valley, fate: Fate, fates: [Fate]) -> Text {
  if not fate.circle.is_empty() { return "Never dries, in a circle" }
  spell = fate.spell else return "Never dries, below a circle"
  start = if spell.waited_for is some(i) { "After {fates[i].owner().label}" } else { "No drips" }
  if spell.finish > valley.sunset { return "{start}, wet at sunset" }
  "{start}, dry at {clock(spell.finish)}"
}

// The bars go from noon until 45 minutes after sunset.
fn expect_bars(tab: BrowserTab, row: Str, valley: Valley, fate: Fate) {
  width = valley.sunset + 45
  start = percent(min(fate.spell?.start else width, width), width)
  expect tab.attribute(css("{row} .dripping"), "style") == "width: {start}%;"
  if fate.spell is some(spell) {
    expect tab.attribute(css("{row} .drying"), "style")
      == "left: {start}%; right: {percent(max(width - spell.finish, 0), width)}%;"
  } else {
    expect not shows(tab, "{row} .drying")
  }
}

fn percent(part: Int, whole: Int) -> F64 { (F64(part * 100) / F64(whole)).round_to(2) }

fn expect_list(tab: BrowserTab, valley: Valley, fates: [Fate]) {
  expect tab.count(css(".load")) == valley.washers().size
  expect tab.count(css(".basket")) == valley.washers().size - fates.size
  expect tab.count(css(".goals .met")) == pegs_for(valley, fates)
  expect tab.has_text(css(".goals"), "with nobody cross")
    == valley.homes.any(home => home.load?.patience is not none)
  for fate in fates {
    row = ".load[data-owner={fate.owner().name}]"
    expect tab.texts(css("{row} .outlook")) == [expected_outlook(valley, fate, fates)]
    expect shows(tab, "{row} .bad") == not fate.is_dry_by(valley.sunset)
    expect shows(tab, "{row} .endless") == (fate.spell is none)
    expect_bars(tab, row, valley, fate)
    expect shows(tab, "{row} .cross") == fate.is_cross()
    expect shows(tab, "{row} .pink") == (fate.stained_by is not none)
    expect tab.texts(css("{row} .stain")).first()
      == fate.stained_by.map(it => "Pink from {it.label}")
    expect not shows(tab, ".basket[data-owner={fate.owner().name}]")
  }
}

// All that the page shows of these lines while they're being strung.
pub fn expect_stringing(tab: BrowserTab, valley: Valley, rigging: Rigging) {
  fates = forecast(rigging.lines)
  expect_map(tab, fates, 0)
  expect_list(tab, valley, fates)
}

// Each hook has its own home's color, and is marked if it holds a line.
fn expect_hooks(tab: BrowserTab, valley: Valley, rigging: Rigging) {
  for home in valley.homes {
    expect tab.texts(css(".hook[style*='--color: {home.owner.color}']"))
      == home.hooks.map(at => "{at.height}")
  }

  tied = valley.hooks().filter(hook => rigging.line_on(hook) is not none)
  expect tab.texts(css(".hook.tied")) == tied.map(hook => "{hook.at.height}")
}

// The row of times that a phone shows, once everything is out.
fn expect_times(tab: BrowserTab, valley: Valley, fates: [Fate]) {
  in_order = fates.sorted_by(fate => Int(fate.owner()))
  expect tab.texts(css(".times dt")) == in_order.map(fate => "{fate.owner().label}")
  expect times_below_map(tab) == in_order.map(fate => match fate.spell {
    some(spell) if spell.finish <= valley.sunset => clock(spell.finish)
    some(_) => "too late"
    none => "never"
  })

  wet = in_order.filter(fate => not fate.is_dry_by(valley.sunset))
  expect tab.texts(css(".times .bad dt")) == wet.map(fate => "{fate.owner().label}")
}

// Each load is shown once, right inside the one that it waited for.
fn expect_chains(tab: BrowserTab, fates: [Fate], minute: Int) {
  expect tab.count(css(".chain-link")) == fates.size
  wet = fates.filter(fate => fate.spell is none).map(fate => fate.line)
  expect tab.texts(css(".stuck strong")) == wet.map(line => "{line.owner().label}")
  expect tab.texts(css(".stuck .state")) == wet.map(lower => {
    above = wet.filter(upper => drips_on(upper, lower))
    "waits for {words.names(above.map(upper => upper.owner()))}"
  })

  for fate in fates {
    spell = fate.spell else continue
    parent = if spell.waited_for is some(i) {
      ".chains [data-owner={fates[i].owner().name}] > .waiters"
    } else {
      ".chains"
    }

    link = "{parent} > [data-owner={fate.owner().name}] > .chain-link"
    state = if minute >= spell.finish {
      clock(spell.finish)
    } else if minute >= spell.start {
      "drying"
    } else {
      "waiting"
    }

    expect tab.texts(css("{link} .state")) == [state]
    expect shows(tab, "{link}.done") == (minute >= spell.finish)
    expect shows(tab, "{link} .pink") == (fate.stained_by is not none and minute >= 15)
    expect shows(tab, "{parent}.freed") == (spell.start > 0 and minute >= spell.start)
  }
}

// What the list and each neighbor say of a load before the sun has set.
fn expect_progress(tab: BrowserTab, fate: Fate, fates: [Fate], minute: Int) {
  owner = "[data-owner={fate.owner().name}]"
  dripped_on_for = min(minute, fate.spell?.start else minute)
  remark = if fate.line.load.patience is some(limit) and dripped_on_for > limit {
    "Hmph!"
  } else if fate.stained_by is not none and minute >= 15 {
    "Pink!"
  } else if fate.is_dry_by(minute) {
    "Dry!"
  } else {
    ""
  }

  expect tab.texts(css(".bubble{owner}")).join("") == remark

  spell = fate.spell else return
  outlook = if spell.waited_for is some(i) and minute < spell.start {
    "Waiting for {fates[i].owner().label}"
  } else if minute < spell.finish {
    "Drying"
  } else {
    "Dry at {clock(spell.finish)}"
  }

  expect tab.texts(css(".load{owner} .outlook")) == [outlook]
}

// Looks at each minute when something changes, and at the one before it.
fn expect_afternoon(tab: BrowserTab, valley: Valley, rigging: Rigging) {
  fates = forecast(rigging.lines)
  changes = fates.filter_map(fate => fate.spell?.finish).filter(it => it < valley.sunset)
  tab.press("p")
  for change in Set.of(changes + [15, valley.sunset]).keys().sorted() {
    for minute in [change - 1, change] {
      tab.type("Time of day", "{minute}")
      expect_map(tab, fates, minute)
      expect_chains(tab, fates, minute)
      expect shows(tab, ".verdict") == (minute == valley.sunset)
      if minute == valley.sunset { continue }
      for fate in fates { expect_progress(tab, fate, fates, minute) }
    }
  }

  expect_list(tab, valley, fates)
  expect tab.count(css(".verdict .earned")) == pegs_for(valley, fates)
  expect advice(tab).starts_with("Everything was dry")
    == fates.all(it => it.is_dry_by(valley.sunset))
}

// A random rigging seldom has a circle or earns three pegs, so each kind is looked for.
type Kind =
  | circle
  | below_circle
  | cross_forever
  | two_pinks
  | cross
  | late
  | just_in_time
  | perfect
  | forked

fn is_of_kind(valley: Valley, fates: [Fate], kind: Kind) -> Bool {
  match kind {
    :circle => fates.any(it => it.circle.size > 3) and fates.any(it => it.spell is not none)
    :below_circle => fates.any(it => it.spell is none and it.circle.is_empty())
    :cross_forever => fates.any(it => it.is_cross() and it.spell is none)
    :two_pinks => Set.of(fates.filter_map(it => it.stained_by)).size == 2
    :cross => fates.any(it => it.is_cross() and it.spell is not none)
    :late => forecast.last_finish(fates) is some(last) and last > valley.sunset
    :just_in_time => forecast.last_finish(fates) == valley.sunset
    :perfect => pegs_for(valley, fates) == 3
    :forked => fates.any(it => forecast.waiting_for(it, fates).size >= 3)
  }
}

fn first_of_kind(kind: Kind, from_number: valleys.ValleyNumber) -> (Int, Rigging) {
  for number in from_number..=valleys.last_number {
    valley = valleys.numbered(number)
    found = all_riggings(valley).first_where(it => is_of_kind(valley, forecast(it.lines), kind))
    if found is some(rigging) { return (number, rigging) }
  }

  panic("no valley has such a rigging")
}

test "the page shows what the rules say of each kind of rigging, all afternoon" {
  set_time_limit(2m)
  (number, rigging) = first_of_kind(Kind.all[each(0..Kind.all.size)], each(1, 500))
  valley = valleys.numbered(number)
  tab = open_knots(number, rigging.knots())
  expect_stringing(tab, valley, rigging)
  if forecast(rigging.lines).first_where(fate => not fate.circle.is_empty()) is some(fate) {
    expect advice(tab).starts_with("{words.names(fate.circle)} drip on each other in a circle")
  }

  expect_afternoon(tab, valley, rigging)
}

test "the page shows what the rules say of bent lines too, all afternoon" {
  set_time_limit(2m)
  (number, kind) = each((1008, Kind.below_circle), (1007, :cross), (1005, :late), (1004, :perfect))
  valley = valleys.numbered(number)
  rigging = all_riggings(valley).first_where(
    it => it.lines.count(line => line.trinket is not none) == 2
      and is_of_kind(valley, forecast(it.lines), kind)
  ) else panic("the valley has no such rigging")

  tab = open_knots(number, rigging.knots())
  expect_stringing(tab, valley, rigging)
  expect_afternoon(tab, valley, rigging)
}

// This needs Chromium, which would make the test above several times as slow.
test "each hook and each of a phone's times is as the rules say, for each kind of rigging" {
  set_time_limit(3m)
  (number, rigging) = first_of_kind(Kind.all[each(0..Kind.all.size)], each(1, 500))
  valley = valleys.numbered(number)
  tab = open_knots(number, rigging.knots())
  tab.resize(390, 844)
  expect_hooks(tab, valley, rigging)
  expect_times(tab, valley, forecast(rigging.lines))
}
