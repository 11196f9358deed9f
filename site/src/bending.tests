// Bending lines with balloons and stones, on the page. The heights and times were worked out apart
// from the code.
import test_tabs { BrowserTab, css, open_tab }
import ./player {
  advice, fair_one_solved, free, holds_nothing, hook, join, open_knots, open_unplayed, open_valley,
  pegs_on_course, pegs_won, play_out, tied, tied_on, times,
}
import ./valley { Knots }

with test_tabs

// Picks one thing and then another, and puts down whatever is refused. It returns what was said.
fn try_step(tab: BrowserTab, first: Str, second: Str) -> Text {
  tab.press_in(first, "enter")
  tab.press_in(second, "enter")
  said = advice(tab)
  tab.press("escape")
  said
}

fn touching(a: Str, b: Str) -> Text {
  "{a}'s line would touch {b}'s. Lines need 2 m between them where they cross."
}

test "in Fair 1, the balloon is refused on one line, leaves the circle on another and breaks it on a third" {
  tab = open_unplayed(1001)
  expect tab.count(css(".halo")) == 4 and free(tab) == ["Balloon"]
  expect try_step(tab, "Balloon", hook(41)) == touching("Ada", "Elke")
  expect tied_on(tab) == [] and tab.is_disabled("Undo")

  _ = try_step(tab, "Balloon", hook(56))
  expect tied_on(tab) == ["elke balloon"] and free(tab) == [] and tab.count(css(".halo")) == 4

  _ = try_step(tab, "The balloon on Elke's line", hook(42))
  expect tied_on(tab) == ["cleo balloon"] and tab.count(css(".halo")) == 0
  expect tab.count(css(".drip[data-upper=cleo][data-lower=ada]")) == 1
  expect tab.texts(css(".other.over text"))[..2] == ["35", "Ada"]
  expect times(tab) == ["After Elke, wet at sunset", "1:30 pm", "5:00 pm", "3:30 pm"]
  play_out(tab)
  expect tab.is_visible("An unhappy valley")
}

test "a line keeps its balloon when it's moved, and is judged with it on" {
  tab = open_valley(1001, [(41, 30), (20, 43), (56, 32), (22, 53)])
  expect times(tab).max() == "4:00 pm" and pegs_on_course(tab) == 2
  expect try_step(tab, hook(30), hook(42)).starts_with("That would touch Fritz's line.")
  _ = try_step(tab, "Balloon", hook(30))
  expect try_step(tab, hook(30), hook(53)).starts_with("Too short")
  join(tab, 30, 42)
  expect tied_on(tab) == ["ada balloon"] and tied(tab) == "20 22 32 41 42 43 53 56"
  expect times(tab) == ["1:00 pm", "3:00 pm", "1:30 pm", "3:00 pm"]
  play_out(tab)
  expect tab.is_visible("A perfect wash day")

  expect pegs_won(tab, [1001, 4]) == [3, 0]
  tab.click("Valleys")
  tab.click("The Knot")
  expect tied(tab) == "20 22 30 32 41 42 53 56" and tab.count(css(".stall, .trinket")) == 0
}

test "a stone goes along however its line is restrung" {
  tab = open_knots(1002, [Knots { from: 14, to: 49, trinket: :stone }])
  (first, second, now) =
    each((14, 26, "26 49"), (26, 49, "26 49"), (26, 50, "26 50"), (39, 14, "14 39"))
  join(tab, first, second)
  expect tied(tab) == now and tied_on(tab) == ["ada stone"]
}

test "a move is one step, and a balloon comes back with Undo and after a reload" {
  tab = fair_one_solved()
  adas = "The balloon on Ada's line"
  expect try_step(tab, adas, "Take it off") == touching("Ada", "Fritz")
  expect try_step(tab, adas, hook(56)) == touching("Ada", "Fritz")
  expect tied_on(tab) == ["ada balloon"] and tab.is_disabled("Undo")

  _ = try_step(tab, adas, hook(22))
  expect times(tab) == ["3:00 pm", "4:30 pm", "1:30 pm", "2:00 pm"]
  tab.click("Undo")
  expect tied_on(tab) == ["ada balloon"] and tab.is_disabled("Undo")

  tab.reload()
  expect tab.count(css(".rope")) == 4 and tied_on(tab) == ["ada balloon"]
  tab.click("Take down Ada's towels")
  expect tied_on(tab) == [] and free(tab) == ["Balloon"]
  tab.click("Undo")
  expect tab.count(css(".rope")) == 4 and tied_on(tab) == ["ada balloon"] and free(tab) == []
}

test "in Fair 2, the stone takes the red socks below the nighties" {
  tab = open_valley(1002, [(14, 39), (48, 50), (35, 27), (61, 26)])
  expect tab.texts(css(".stain")) == ["Pink from Ada"] and pegs_on_course(tab) == 1
  expect try_step(tab, "Stone", hook(61)).starts_with("Fritz's line would touch")
  _ = try_step(tab, "Stone", hook(14))
  expect tab.count(css(".stain")) == 0 and pegs_on_course(tab) == 3
  expect times(tab) == ["3:15 pm", "3:15 pm", "2:15 pm", "12:45 pm"]
}

test "in Fair 3, the stone makes room for the balloon" {
  tab = open_valley(1003, [(57, 21), (27, 42), (20, 31), (56, 40), (44, 32)])
  expect tab.count(css("[data-owner=bruno] .cross")) == 1 and free(tab) == ["Balloon", "Stone"]
  expect try_step(tab, "Balloon", hook(20)) == touching("Cleo", "Elke")
  _ = try_step(tab, "Stone", hook(44))
  expect times(tab)[2] == "3:45 pm" and pegs_on_course(tab) == 2 and free(tab) == ["Balloon"]

  stone = "The stone on Elke's line"
  expect try_step(tab, "Balloon", each(hook(44), stone))
    == "Elke's line already has a stone, and can only hold one."
  _ = try_step(tab, "Balloon", hook(20))
  expect times(tab) == ["2:45 pm", "1:15 pm", "1:00 pm", "1:15 pm", "2:45 pm"]
  expect pegs_on_course(tab) == 3 and tab.is_visible("Nothing left to tie on")
  expect try_step(tab, stone, "Take it off") == touching("Elke", "Cleo")
  tab.click("Start over")
  expect tied_on(tab) == [] and free(tab) == ["Balloon", "Stone"]
}

test "two balloons are tied one at a time, and a line takes only one of them" {
  tab = open_valley(1004, [(23, 54), (52, 46)])
  _ = try_step(tab, "2 balloons", hook(23))
  expect free(tab) == ["Balloon"]
  expect try_step(tab, "Balloon", hook(54))
    == "Bruno's line already has a balloon, and can only hold one."
  _ = try_step(tab, "Balloon", hook(52))
  expect tied_on(tab) == ["ada balloon", "bruno balloon"] and free(tab) == []
}

test "the keyboard goes from the stall to the lines, and each shows what would come of it" {
  tab = open_unplayed(1001)
  tab.press_in("Balloon", "enter")
  expect tab.is_focused(hook(41)) and advice(tab) == touching("Ada", "Elke")
  expect tab.texts(css(".other.touching text")) == ["45", "Elke"]
  expect tab.count(css(".willing[data-owner=ada]")) == 0
    and tab.count(css(".willing[data-owner=cleo]")) == 1

  tab.focus(hook(20))
  expect advice(tab) == "The balloon takes the middle of Cleo's line to 41 m."
  expect times(tab)[1] == "1:30 pm" and tab.is_disabled("Undo")
  tab.press("escape")
  expect tied_on(tab) == [] and tab.count(css(".halo")) == 4 and tab.count(css(".willing")) == 0
}

test "Delete takes off the balloon in hand, and leaves its line up" {
  tab = open_unplayed(1001)
  _ = try_step(tab, "Balloon", hook(20))
  tab.press_in("The balloon on Cleo's line", "enter")
  tab.focus("Take it off")
  expect advice(tab) == "That leaves Cleo's line straight again." and tab.count(css(".halo")) == 4
  tab.press("delete")
  expect tied_on(tab) == [] and free(tab) == ["Balloon"] and tab.count(css(".rope")) == 4
}

test "while a move is aimed, the side view has both lines as they would be" {
  tab = fair_one_solved()
  tab.press_in("The balloon on Ada's line", "enter")
  tab.focus(hook(56))
  expect tab.texts(css(".other.touching text"))[1] == "Fritz"
  tab.focus(hook(22))

  // Ada's line is at 41.9 m under Fritz's once it's straight, and would be at 45 m with the
  // balloon.
  expect tab.count(css(".other.touching")) == 0
  expect tab.texts(css(".other.over text")).join(" ").contains("42 Ada")
}

test "a balloon that no line will take says so" {
  tab = open_valley(1001, [])
  tab.click("Balloon")
  expect advice(tab) == "No line will take the balloon yet. Hang a line, or move one."
}

test "tying one on ends a hint and an afternoon, here and in another tab" {
  (tab, other) = (open_unplayed(1001), open_tab("/"))
  for it in [tab, other] { it.press(each("h", "p")) }
  _ = try_step(tab, "Balloon", hook(20))
  for it in [tab, other] {
    expect tied_on(it) == ["cleo balloon"] and it.count(css(".hinted, time")) == 0
  }
}

test "a balloon in hand is dropped if another tab ties it, or the afternoon starts" {
  tab = open_unplayed(1001)
  tab.press_in("Balloon", "enter")
  tab.focus(hook(56))
  if each(true, false) {
    _ = try_step(open_tab("/"), "Balloon", hook(20))
    expect tied_on(tab) == ["cleo balloon"]
  } else {
    tab.press("p")
    expect tied_on(tab) == []
  }

  expect holds_nothing(tab)
}
