// A tap on a button does what that button said, at any size and scroll.
import random { Rng }
import test_tabs { BrowserTab, css, open_tab, wait }
import ./player {
  advice, go_to, great_wash_solution, hook, in_hand, move_to_phone, offers, open_knots, open_valley,
  scroll_to, take_down_button, tap_calmly, tied,
}
import ./valley { Knots, Neighbor, Valley }
import ./valleys

with test_tabs

// Whose each line of `great_wash_solution` is.
const owners: List<Neighbor> = [:bruno, :greta, :elke, :ada, :dov, :hugo]

fn great_wash_on_phone(width: Int, height: Int) -> BrowserTab {
  move_to_phone(open_valley(8, great_wash_solution), width, height)
}

fn name_of(owner: Neighbor) -> Text { css(".load[data-owner={owner.name}] strong") }

fn scroll_into_side_view(tab: BrowserTab, shown: Neighbor) {
  scroll_to(tab, css(".profile svg"), -20.0)
  expect tab.has_text(css(".profile"), "{shown.label}'s line from the side")
}

test "each Take down takes its own line, whichever is in a side view that's partly off the top" {
  set_time_limit(5m)
  (width, height) = each((390, 664), (375, 667))
  shown = owners[each(0..owners.size)]
  tab = great_wash_on_phone(width, height)
  for i, owner in owners {
    (from, to) = great_wash_solution[i]
    tap_calmly(tab, name_of(shown))
    scroll_into_side_view(tab, shown)
    tap_calmly(tab, take_down_button(owner))
    expect offers(tab) == ["{owner.name}: Put back {from}–{to}"] and tab.count(css(".rope")) == 5
    tab.press("ctrl+z")
  }
}

test "so does Put back" {
  tab = great_wash_on_phone(390, 664)
  for target in [take_down_button(:bruno), take_down_button(:dov), name_of(:greta)] {
    tap_calmly(tab, target)
  }

  scroll_into_side_view(tab, :greta)
  tap_calmly(tab, "Put back 36–62")
  expect offers(tab) == ["bruno: Put back 25–24"] and tab.count(css(".rope[data-owner=dov]")) == 1
}

// What the buttons have done so far.
fn outcome(tab: BrowserTab) -> (Text?, List<Text>, List<Text>) {
  (tab.stored(:unsent, "laundry"), in_hand(tab), tab.texts(css(".put-back, .take-off")))
}

fn pick(choices: [Text], edit rng: Rng) -> Text { choices[rng.below(choices.size)] }

fn hooks_of(valley: Valley) -> List<Text> { valley.hooks().map(it => hook(it.at.height)) }

fn other_buttons(tab: BrowserTab, valley: Valley) -> List<Text> {
  in_rows = valley.washers().map(owner => css(".load[data-owner={owner.name}] button"))
  for_trinkets = [css("#free-balloon"), css("#free-stone"), css(".take-off"), css(".grip")]
  (in_rows + for_trinkets).filter(target => tab.count(target) == 1)
}

// The finger lands just inside the top or the bottom, so it misses if the button moves at all.
fn tap_edge(tab: BrowserTab, target: Str, is_top: Bool) {
  wait(1s)
  box = tab.bounding_box(target)
  tab.finger_down(target, box.width / 2.0, if is_top { 3.0 } else { box.height - 3.0 })
  tab.finger_up()
}

test "a tap at a button's very edge does what Enter does, at any size and scroll, whatever is in hand" {
  set_time_limit(5m)
  (number, width, height) = each(
    (1, 320, 640),
    (1, 500, 1000),
    (4, 390, 664),
    (4, 844, 390),
    (1001, 344, 640),
    (1001, 390, 844),
    (1001, 600, 960),
    (1001, 1024, 500),
  )

  var rng = random.new(width)
  valley = valleys.numbered(number)
  phone = move_to_phone(open_tab("/"), width, height)
  laptop = open_tab("/", browser: "laptop")
  laptop.set_frame_rate(4)
  for tab in [phone, laptop] { go_to(tab, number) }

  for turn in 0..24 {
    // Two hooks in a row mostly leave a refusal showing, for the next tap to start from.
    target =
      pick(if turn % 3 < 2 { hooks_of(valley) } else { other_buttons(laptop, valley) }, edit rng)
    scroll_to(phone, target, F64(rng.below(3) * (height - 50)) / 2.0)
    tap_edge(phone, target, rng.below(2) == 0)
    laptop.press_in(target, "enter")
    expect outcome(phone) == outcome(laptop)
  }
}

// Ada's line is the only bare one, so it has the fewest words above its side view.
fn ups_and_downs() -> BrowserTab {
  open_knots(1003, [
    Knots { from: 57, to: 21 },
    Knots { from: 44, to: 32, trinket: :stone },
    Knots { from: 20, to: 31, trinket: :balloon },
  ])
}

test "a mouse that passes down the list moves no button, whatever it brings into the side view" {
  set_time_limit(3m)
  tab = ups_and_downs()
  tab.resize(each(320, 360, 600), 720)
  for top in [100.0, -20.0, -60.0] {
    scroll_to(tab, css(".profile svg"), top)
    before = tab.bounding_boxes(css(".load button"))
    for owner in [Neighbor.ada, :cleo, :elke, :cleo] {
      tab.hover(name_of(owner))
      expect tab.has_text(css(".profile"), "{owner.label}'s line from the side")
      expect tab.bounding_boxes(css(".load button")) == before
    }
  }
}

test "a click lands though it takes the focus from a step that's being tried, whose words are longer" {
  tab = ups_and_downs()
  tab.resize(320, 844)
  tab.press_in("The stone on Elke's line", "enter")
  tab.focus("Take it off")
  scroll_to(tab, take_down_button(:ada), 780.0)
  tab.point_at(take_down_button(:ada), 14.0, 25.0)
  tab.pointer_down()
  tab.pointer_up()
  expect offers(tab) == ["ada: Put back 57–21"]
}

// Where the page can scroll no further, it slides down the screen if anything in it gets shorter.
test "a tap on a hook lands at the very foot of the page" {
  tab = move_to_phone(open_valley(1, []), 500, 1000)
  tap_calmly(tab, hook(37))
  tap_calmly(tab, hook(32))
  scroll_to(tab, css("main"), -1000.0)
  tap_edge(tab, hook(52), true)
  expect advice(tab) == "A line has to cross to another home."
  tap_edge(tab, hook(49), true)
  expect tied(tab) == "37 49"
  tap_edge(tab, hook(32), true)
  expect in_hand(tab) == ["32"]
}

test "the afternoon neither moves nor replaces a button that's under a finger" {
  set_time_limit(3m)
  tab = great_wash_on_phone(each(320, 390), 664)
  tab.press_in("Start the afternoon", "enter")
  scroll_to(tab, "Pause", 300.0)
  buttons = css(".controls button, .load button")
  for _ in 0..6 {
    time = tab.texts(css("time"))
    wait(1500ms)
    expect tab.texts(css("time")) != time
    before = (tab.texts(buttons), tab.bounding_boxes(buttons))
    tab.finger_down("Pause", 10.0, 10.0)
    wait(3s)
    expect (tab.texts(buttons), tab.bounding_boxes(buttons)) == before
    tab.cancel_touch()
  }

  tab.finger_down("Skip to sunset", 10.0, 10.0)
  wait(30s)
  tab.finger_up()
  expect tab.is_visible("A perfect wash day")
}

test "the afternoon goes on after a touch of two fingers, which leads to no click" {
  tab = great_wash_on_phone(390, 664)
  tab.press_in("Start the afternoon", "enter")
  for finger in [1, 2] {
    tab.finger_down(css(".air"), 300.0 * F64(finger), 650.0, finger: finger)
  }

  for finger in [1, 2] { tab.finger_up(finger: finger) }
  wait(30s)
  expect tab.is_visible("A perfect wash day")
}
