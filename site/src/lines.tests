import test_tabs { css }
import ./player { advice, join, open_valley, play_out, rope, stacked_valley, tied }

with test_tabs

// The places, heights and times in this file were worked out by a separate program.

test "a drip is drawn at each crossing, and the lower rope has the gap" {
  tab = stacked_valley()
  expect tab.count(css(".drip")) == 2
  expect tab.attribute(css(".drip[data-upper=ada][data-lower=bruno]"), "transform")
    == "translate(466.8 396.7)"
  expect tab.attribute(css(".drip[data-upper=bruno][data-lower=cleo]"), "transform")
    == "translate(658.9 210)"
  expect tab.attribute(css(".drip[data-upper=ada] .bead"), "stroke")
    == tab.attribute(css(".rope[data-owner=ada]"), "stroke")
  expect rope(tab, "cleo") == "M 770 210 L 675.9 210 M 641.9 210 L 210 210"
}

test "a circle is highlighted and never dries, until a line is moved" {
  tab = open_valley(4, [(41, 32), (56, 30), (20, 42), (22, 53)])
  expect tab.count(css(".halo")) == 4 and tab.texts(css(".circle-sign")) == ["Never dries"]
  expect advice(tab)
    == "Ada, Elke, Cleo and Fritz drip on each other in a circle, so their washing will never dry."
  play_out(tab)
  expect tab.count(css(".drip")) == 4 and tab.count(css(".washing .dry")) == 0
  expect tab.texts(css(".stuck .chain-link"))
    == ["Ada waits for Elke", "Elke waits for Fritz", "Cleo waits for Ada", "Fritz waits for Cleo"]
  expect tab.is_visible("An unhappy valley") and not tab.is_visible("Next valley")

  join(tab, 42, 43)
  expect tab.count(css(".halo, .circle-sign, .alarm-ring")) == 0
}

test "a load that's only below a circle isn't highlighted, though it never dries" {
  tab = open_valley(7, [(46, 27), (39, 40), (15, 32), (50, 26), (61, 28)])
  expect tab.count(css(".halo")) == 3 and tab.count(css(".alarm-ring")) == 3
  expect tab.texts(css(".outlook")) == [
    "Never dries, below a circle",
    "Never dries, in a circle",
    "Never dries, in a circle",
    "No drips, dry at 12:45 pm",
    "Never dries, in a circle",
  ]
}

test "whites below red washing turn pink in the afternoon, and cost a peg" {
  tab = open_valley(3, [(33, 43), (56, 28), (16, 45), (34, 53)])
  expect tab.texts(css(".tag")) == ["Pink from Bruno"]
  expect tab.count(css(".washing .pink")) == 0
  play_out(tab)
  expect tab.count(css(".washing[data-owner=elke] .pink")) > 0
  expect tab.count(css(".washing:not([data-owner=elke]) .pink")) == 0
  expect advice(tab) == "Everything was dry by 3:15 pm. Elke's white sheets came in pink."
  expect tab.is_visible("Dry, but rather pink")
}

test "a neighbor who waits too long is cross, even though everything dries" {
  tab = open_valley(5, [(61, 28), (48, 35), (14, 39), (50, 26)])
  expect tab.texts(css(".tag")) == ["Cross after 1 h", "Cross after 30 min"]
  tab.click("Start the afternoon")
  tab.type("Time of day", "30")
  expect tab.count(css(".bubble")) == 0
  tab.type("Time of day", "31")
  expect tab.texts(css(".bubble[data-owner=fritz]")) == ["Hmph!"]
  tab.click("Skip to sunset")
  expect advice(tab)
    == "Everything was dry by 4:45 pm. The drips went on too long for Fritz and Cleo."
  expect tab.is_visible("An unhappy valley")
}

test "a load that would dry after sunset comes in wet" {
  tab = open_valley(4, [(41, 32), (56, 30), (20, 43), (22, 53)])
  expect tab.texts(css(".outlook.bad")) == ["After Ada, wet at sunset"]
  play_out(tab)
  expect advice(tab) == "Cleo still had wet washing at sunset."
  expect tab.count(css(".washing[data-owner=cleo] .dry")) == 0
  expect tab.count(css(".washing[data-owner=ada] .dry")) > 0
}

test "a line that would touch is refused, and the side view shows where" {
  // These two would cross at 50.3 m and 48.6 m.
  tab = open_valley(5, [(61, 27)])
  join(tab, 48, 50)
  expect advice(tab)
    == "That would touch Fritz's line. Lines need 2 m between them where they cross."
  expect tied(tab) == "27 61" and tab.count(css(".loose.refused")) == 1
  expect tab.texts(css(".other.touching text")) == ["50", "Fritz"]
}
