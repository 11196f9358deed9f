// Putting a line back. The times in the first five tests were worked out apart from the code.
import test_tabs { BrowserTab, css, open_tab }
import ./player {
  advice, fair_one_solved, free, holds_nothing, hook, in_hand, join, move_to_phone, offers,
  open_knots, open_unplayed, open_valley, pegs_on_course, put_back_button, stacked_valley,
  take_down_button, tap_calmly, tied, tied_on, times,
}
import ./solver { all_riggings }
import ./valley { Knots }
import ./valleys

with test_tabs

test "Bruno's line is taken down and put back, and stays on offer while Ada's is moved" {
  tab = open_tab("/")
  expect offers(tab) == []
  join(tab, 37, 49)
  join(tab, 32, 28)
  tab.click("Take down Bruno's towels")
  expect times(tab)[2] == "2:00 pm" and offers(tab) == ["bruno: Put back 32–28"]
  tab.click("Put back 32–28")
  expect times(tab) == ["12:45 pm", "1:45 pm", "3:45 pm"] and offers(tab) == []

  tab.click("Take down Bruno's towels")
  join(tab, 37, 52)
  tab.click("Put back 32–28")
  expect tied(tab) == "12 28 32 49 52 60" and times(tab) == ["12:45 pm", "1:45 pm", "3:45 pm"]
  tab.click("Undo")
  expect tied(tab) == "12 49 52 60" and offers(tab) == ["bruno: Put back 32–28"]
  tab.click("Redo")
  expect tied(tab) == "12 28 32 49 52 60" and offers(tab) == []
}

test "a line that was moved and then deleted is offered where it last was, by keyboard too" {
  tab = stacked_valley()
  join(tab, 28, 52)
  tab.click(hook(52))
  tab.press("delete")
  expect offers(tab) == ["bruno: Put back 32–52"]
  tab.press_in("Put back 32–52", each("enter", "space"))
  expect times(tab) == ["1:45 pm", "1:00 pm", "2:00 pm"] and pegs_on_course(tab) == 3
}

test "a line goes back with its balloon, and is saved" {
  tab = fair_one_solved()
  tab.click(take_down_button(:ada))
  expect free(tab) == ["Balloon"] and times(tab)[3] == "2:00 pm"
  expect offers(tab) == ["ada: Put back 41–42 with a balloon"]
  tab.click("Put back 41–42 with a balloon")
  if each(false, true) { tab.reload() }
  expect tied_on(tab) == ["ada balloon"] and free(tab) == []
  expect times(tab) == ["1:00 pm", "3:00 pm", "1:30 pm", "3:00 pm"]
}

test "after Start over, every line can be put back" {
  tab = open_knots(1003, [
    Knots { from: 57, to: 21 },
    Knots { from: 27, to: 42 },
    Knots { from: 56, to: 40 },
    Knots { from: 20, to: 31, trinket: :balloon },
    Knots { from: 44, to: 32, trinket: :stone },
  ])

  tab.click("Start over")
  expect offers(tab) == [
    "ada: Put back 57–21",
    "bruno: Put back 27–42",
    "cleo: Put back 20–31 with a balloon",
    "dov: Put back 56–40",
    "elke: Put back 44–32 with a stone",
  ]

  for owner in [Neighbor.cleo, :ada, :elke, :dov, :bruno] { tab.click(put_back_button(owner)) }

  expect times(tab) == ["2:45 pm", "1:15 pm", "1:00 pm", "1:15 pm", "2:45 pm"]
  expect pegs_on_course(tab) == 3
}

test "putting a line back ends a hint, and the offer is lost with a reload or a change of valley" {
  tab = open_unplayed(4)
  tab.click(take_down_button(:cleo))
  expect times(tab) == ["4:30 pm", "In the basket", "3:30 pm", "2:00 pm"]
  tab.click("Hint")
  expect tab.count(css(".hinted")) == 1
  tab.click("Put back 20–42")
  expect tab.count(css(".hinted")) == 0 and not advice(tab).starts_with("Try")
  expect times(tab) == List.filled(4, "Never dries, in a circle")

  tab.click(take_down_button(:cleo))
  expect offers(tab) == ["cleo: Put back 20–42"]
  if each(true, false) {
    tab.reload()
  } else {
    for name in ["First Wash", "The Knot"] {
      tab.click("Valleys")
      tab.click(name)
      expect offers(tab) == []
    }
  }

  expect times(tab)[1] == "In the basket" and offers(tab) == []
}

test "Redo can take a line down for its row to offer, and a line that's only tried isn't offered" {
  tab = open_tab("/")
  tab.click("Take down Cleo's white sheets")
  tab.click("Undo")
  tab.click("Redo")
  for (from, to) in [(28, 49), (37, 49)] {
    tab.press_in(hook(from), "enter")
    tab.focus(hook(to))
    expect tab.count(css(".rope")) == 1
    tab.press("escape")
  }

  expect offers(tab) == ["cleo: Put back 12–60"]
}

test "the focus stays in a row as its line comes down and goes back" {
  tab = stacked_valley()
  tab.press_in("Take down Bruno's towels", "enter")
  expect tab.is_focused(css(".load[data-owner=bruno]"))
  expect tab.attribute("Put back 32–28", "aria-description") == "Bruno's towels"
  tab.press_in("Put back 32–28", "enter")
  expect tab.is_focused(css(".load[data-owner=bruno]"))
}

// Tries a Put back that has to be refused, and returns what's said.
fn refusal_of(tab: BrowserTab, owner: Neighbor) -> Text {
  before = (tab.stored(:unsent, "laundry"), tied(tab), tied_on(tab), times(tab), offers(tab))
  tab.click(put_back_button(owner))
  expect (tab.stored(:unsent, "laundry"), tied(tab), tied_on(tab), times(tab), offers(tab))
    == before
  expect tab.count(css(".advice.warning")) == 1
  advice(tab)
}

test "a line whose hook has been taken is refused until that's free again" {
  tab = open_valley(1, [(32, 28)])
  tab.click("Take down Bruno's towels")
  (from, to, taken, taker) = each((52, 32, 32, "Ada"), (28, 49, 28, "Cleo"))
  join(tab, from, to)
  expect refusal_of(tab, :bruno)
    == "Bruno's line can't go back yet. The hook at {taken} m is taken by {taker}'s line."

  // The refusal wasn't a step.
  tab.click("Undo")
  tab.click("Put back 32–28")
  expect tied(tab) == "28 32" and tab.count(css(".advice.warning")) == 0
}

test "a line that would now touch another is refused" {
  tab = fair_one_solved()
  tab.click(take_down_button(:fritz))
  tab.click("The balloon on Ada's line")
  tab.click("Take it off")
  expect refusal_of(tab, :fritz)
    == "Fritz's line can't go back yet. That would touch Ada's line. Lines need 2 m between them where they cross."
}

test "a line whose balloon has gone to another is refused, and doesn't go up bare" {
  tab = fair_one_solved()
  tab.click(take_down_button(:ada))
  tab.click("Balloon")
  tab.click(hook(22))
  expect refusal_of(tab, :ada) == "Ada's line can't go back yet. The balloon is on Fritz's line."
}

test "where there are two balloons, either will do, and a refusal names both their lines" {
  tab = open_knots(1004, [
    Knots { from: 59, to: 35, trinket: :balloon },
    Knots { from: 16, to: 39, trinket: :balloon },
    Knots { from: 46, to: 52 },
  ])

  tab.click(take_down_button(:ada))
  tab.click(css("#free-balloon"))
  tab.click(hook(46))
  expect refusal_of(tab, :ada)
    == "Ada's line can't go back yet. The balloons are on Bruno's and Dov's lines."
  tab.click(take_down_button(:dov))
  tab.click(put_back_button(:ada))
  expect tied_on(tab) == ["ada balloon", "bruno balloon"]
}

test "a refusal of Put back leaves the rope in hand, and goes when that's tied" {
  tab = open_unplayed(1005)
  for (from, to) in [(18, 47), (58, 42), (31, 38)] { join(tab, from, to) }

  stone = css("#free-stone")
  for target in [stone, hook(18), stone, hook(58), take_down_button(:ada), stone, hook(31)] {
    tab.click(target)
  }

  tab.click(hook(45))
  tab.click("Put back 18–47 with a stone")
  expect advice(tab) == "Ada's line can't go back yet. The stones are on Dov's and Cleo's lines."
  expect in_hand(tab) == ["45"]
  tab.click(hook(49))
  expect tied(tab) == "31 38 42 45 49 58" and tab.count(css(".rope[data-owner=elke]")) == 1
  expect tab.count(css(".advice.warning, .refusal")) == 0
  expect offers(tab) == ["ada: Put back 18–47 with a stone"]
}

test "a finger can put a line back, and a phone shows a refusal in that row alone" {
  tab = move_to_phone(open_tab("/"), 390, 800)
  join(tab, 32, 28)
  tap_calmly(tab, take_down_button(:bruno))
  tap_calmly(tab, take_down_button(:cleo))
  join(tab, 37, 60)
  expect tab.texts(css(".refusal")) == []
  tap_calmly(tab, "Put back 12–60")
  why = "Cleo's line can't go back yet. The hook at 60 m is taken by Ada's line."
  expect tab.texts(css(".refusal")) == [why] and tab.has_text(css(".load[data-owner=cleo]"), why)
  tab.resize(960, 800)
  expect tab.texts(css(".refusal")) == [] and advice(tab) == why
  tab.resize(390, 800)
  tap_calmly(tab, "Put back 32–28")
  expect tied(tab) == "28 32 37 60" and tab.texts(css(".refusal")) == []
}

test "a refusal is told even if a rope is being tried, and a line that goes back ends the trial" {
  tab = stacked_valley()
  tab.click(take_down_button(:bruno))
  tab.click(take_down_button(:cleo))
  join(tab, 49, 60)
  tab.click(hook(52))
  tab.focus("Put back 12–60")
  tab.hover(hook(49))
  tab.press("enter")
  expect advice(tab).starts_with("Cleo's line can't go back yet.")
  tab.click("Put back 32–28")
  expect tied(tab) == "28 32 37 60" and holds_nothing(tab)
}

test "a double click on Take down or on Put back only does that" {
  tab = stacked_valley()
  tab.resize(each(1280, 390), 800)
  tab.double_click(take_down_button(:bruno))
  expect tied(tab) == "12 37 49 60"
  tab.double_click("Put back 32–28")
  expect tied(tab) == "12 28 32 37 49 60"
}

test "every row's Put back fits it on a phone, and they all fit a laptop without scrolling" {
  set_time_limit(3m)
  number = each(1, 2, 3, 4, 5, 6, 7, 8, 51, 1001, 1002, 1003, 1004, 1005, 1006, 1007, 1008)
  valley = valleys.numbered(number)
  rigging = all_riggings(valley).first_where(it => valley.offers.all(kind => it.free(kind) == 0))
    else panic("each valley can use all that it offers")

  tab = open_knots(number, rigging.knots())
  for owner in valley.washers() { tab.click(take_down_button(owner)) }

  tab.resize(1280, 800)
  expect tab.bounding_box(css("main")).height <= 800.0
  for width in [390, 320] {
    tab.resize(width, 844)
    expect not tab.overflows_horizontally(css("html"))
    for owner in valley.washers() {
      row = ".load[data-owner={owner.name}]"
      (outer, box) =
        (tab.bounding_box(css("{row} .details")), tab.bounding_box(put_back_button(owner)))
      expect box.x >= outer.x and box.x + box.width <= outer.x + outer.width + 0.01
      expect box.y + box.height <= outer.y + outer.height + 0.01 and box.height >= 32.0
      expect not tab.overflows_horizontally(put_back_button(owner))
      expect tab.bounding_boxes(css("{row} :is(.track, .outlook, .tag)"))
        .all(it => not it.overlaps(box))
    }
  }
}
