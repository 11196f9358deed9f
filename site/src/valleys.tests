import codec
import sha256
import ./forecast { forecast }
import ./geometry { crossing, meeting }
import ./rigging { Rigging }
import ./score { pegs_for }
import ./solver

test "each valley's best time really is its best, and earns three pegs" {
  for valley in first_chapter {
    best = solver.quickest(valley, valley.sunset)
    expect best.finish == valley.best and not best.riggings.is_empty()
    expect best.riggings.all(rigging => pegs_for(valley, forecast(rigging.lines)) == 3)
  }
}

test "each valley's opening lines can all be hung, and don't solve it" {
  for valley in first_chapter {
    rigging = Rigging.of(valley, valley.opening)
    expect rigging.knots() == valley.opening
    expect pegs_for(valley, forecast(rigging.lines)) == 0
  }
}

test "The Knot opens with a circle" {
  fates = forecast(Rigging.of(the_knot, the_knot.opening).lines)
  expect fates.count(fate => not fate.circle.is_empty()) >= 3
}

pub fn all_numbers() -> List<ValleyNumber> {
  List.filled_by(last_fair, i => i + 1).filter_map(number => ValleyNumber.of(number))
}

test "valleys 1 to 999 offer nothing to tie on" {
  set_time_limit(5m)
  for number in 1..=last_number { expect numbered(number).offers.is_empty() }
}

// Two lines that met end to end would count as lying along each other, whatever their heights.
test "no two hooks of a valley are at the same place on the map" {
  set_time_limit(5m)
  for number in all_numbers() {
    places = numbered(number).hooks().map(hook => (hook.at.x, hook.at.y))
    expect Set.of(places).size == places.size
  }
}

// The rules would refuse such a line even if it were far above the other.
test "no line that can be strung lies along a neighbor's, unless they share a hook" {
  set_time_limit(5m)
  for number in all_numbers() {
    valley = numbered(number)
    lines = valley.washers().flat_map(owner => solver.lines_for(valley, owner))
    for a in lines {
      for b in lines {
        if a.owner() == b.owner() or a.uses(b.from) or a.uses(b.to) { continue }
        expect meeting(a.span(), b.span()) == :apart or crossing(a.span(), b.span()) is not none
      }
    }
  }
}

// All that a player's saved lines and pegs depend on, with a row for each home.
fn survey(valley: Valley) -> List<Text> {
  var rows: List<Text> = ["{valley.name}: best {valley.best}, sunset {valley.sunset}"]
  for it in valley.homes {
    var row = "{it.owner.name} {it.x},{it.y}:"
    for at in it.hooks { row += " {at.x},{at.y},{at.height}" }
    if it.load is some(wash) {
      row += " {wash.washing.name} {wash.length} m {wash.minutes} min"
      if wash.patience is some(minutes) { row += " waits {minutes}" }
    }

    rows.push(row)
  }

  rows + valley.opening.map(knots => "up from {knots.from} to {knots.to}")
}

fn fingerprint(first: ValleyNumber, last: ValleyNumber) -> Text {
  var hash = sha256.Sha256()
  for number in first..=last {
    for row in survey(numbered(number)) { hash.add("{row}\n") }
  }

  codec.hex(hash.digest()[..8])
}

// The page promises that a number is the same valley for everyone, and saves rely on it. If one of
// the next two tests fails, a valley has changed under its players. So undo that change, and give
// any new kind of valley new numbers. Don't paste in the new values.
test "the first valley that's made up is as it was when it was published" {
  expect survey(numbered(9)) == [
    "Lather Hollow: best 255, sunset 300",
    "ada 90,29: 86,35,23 83,27,14",
    "bruno 52,61: 47,55,47 56,55,38 overalls 55 m 60 min",
    "cleo 15,49: 16,41,29 22,47,20 long_johns 50 m 75 min",
    "dov 39,10: 44,15,26 36,17,35",
    "elke 10,27: 18,26,50 14,34,59 quilts 50 m 105 min waits 30",
    "fritz 78,54: 71,51,41 79,47,32 sheets 55 m 120 min waits 30",
    "greta 71,13: 69,20,53 nightgowns 55 m 45 min",
  ]
}

test "all 999 valleys are as they were when they were published" {
  set_time_limit(5m)
  expect fingerprint(1, 8) == "57ea1ea4a2554c6e"
  expect fingerprint(9, 249) == "4bae1a6ef93871af"
  expect fingerprint(250, 499) == "0aee4f1f46e25d76"
  expect fingerprint(500, 749) == "bbba3bd3abe78a0f"
  expect fingerprint(750, 999) == "5b35ccf3149bcc34"
}

test "the fair's valleys are as they were when they were published" {
  expect fair.all.size == last_fair - first_fair + 1
  expect fingerprint(first_fair, last_fair) == "069cf45a9076158a"
  expect fair.all.map(valley => valley.offers.map(it => it.name[..1]).join(""))
    == ["b", "s", "bs", "bb", "ss", "bs", "bs", "bs"]
}
