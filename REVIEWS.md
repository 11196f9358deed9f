# Reviews

## 2027-01-09, of 22a5b52

Two bugs, both on phones. I found none in the puzzle's rules, or in what Put back remembers. All of
it was tried on the built page in Chromium, and a phone means its mobile emulation with touch.

### Bugs, worst first

**1. A tap on one household's Take down can take down a neighbor's line.**

- Input: on a phone that shows 390 by 664 pixels, or 375 by 667, open The Great Wash. Hang 25–24,
  26–47, 34–35, 49–45, 36–62 and 58–15, in that order. Swipe toward the list until the top 20 pixels
  or so of the side view are off the screen. Let the page stop, and tap the middle of Bruno's × once.
- Right answer: Bruno's line comes down and his row offers "Put back 25–24", since his button was
  pressed. No other line changes.
- What it did: the list jumped over 70 pixels during the tap. Bruno's line stayed up, and Dov's came
  down, with "Put back 36–62". That happened four times out of four. Undo gets it back.
- At 390 by 664 and that scroll, I tapped each × with each other line in the side view. Of those 30
  taps, 6 took down the wrong line and 13 did nothing.
- Put back misses too. Take down Bruno's and Dov's lines, tap Greta's name, scroll as above and tap
  "Put back 36–62". The list jumps 47 pixels, the line stays down, and there's no refusal.
- A tap can be lost with the whole side view showing. At 320 or 344 by 640, in Fair 3, hang 57–21,
  44–32 and 20–31, and tie the balloon to Cleo's. Scroll just past Ada's row and tap her ×. The list
  moves 15 pixels, and it takes a second tap.
- I didn't see any of this at 390 by 844, or 412 by 780.

**2. On a narrow phone, How to play is off the screen.**

- Input: open the page on a touch screen that's 320 pixels wide, a size that README.md names.
- Right answer: the toolbar fits, so that a new player can find the rules.
- What it did: the page is 364 pixels wide and slides sideways. How to play is from 320 to 364, with
  no sign that it's there. It's partly cut off at 344 and 360, and fits at 375.

### For the owner to decide

I tried these gaps that README.md names, and don't count them as bugs.

- Should two tabs that save at once be made safe? At the same instant, in different valleys, a change
  was lost with no message 10 times out of 10. At 20 ms apart, none was.
- Should Start over ask first? A reload after it loses the lines for good. And where it restores a
  valley's opening line, as for all four loads of Fair 1, Put back doesn't offer the player's own.
- If damage gives two entries one number and both fit, is the first one's lines good enough? Fair 1
  kept the second's three pegs with the first's lines. The page did say that there was damage.
- Should a misspelled field start its valley afresh, as README.md seems to say? With "trinkit" in a
  solved Fair 1, the pegs stayed, Ada's line went up bare, and Fritz's stayed down as it would have
  touched hers. The page did say that there was damage.

### What I tried, and found right

- About 2,700 random steps in the first eight valleys, all eight of the fair and four made-up ones,
  by mouse, keyboard, and touch at 390 by 844. They hung, took down, put back and bent lines, and used
  Hint, Undo, Redo, Start over and reload. After each, the tied hooks, balloons, stones, times, stains,
  pegs and offers agreed with a separate model. The hints then led to three pegs every time.
- Two tabs, in one valley and in two. Full storage, a killed browser, and 1,200 changes in a row, of
  which Undo keeps 1,000. Shortcuts with a dialog open, and the focus after Put back.
- Saves that were cut short or doubled, had something that the valley doesn't offer, or had an
  illegal line before good ones.

I didn't try other browsers, a real phone, or earlier versions of the page.

## 2027-01-09, of ab28699

A second look at the same code, where the review above didn't go. I found one more bug, again on
phones. The two above are still open. I used the built page in Chromium, with emulated phones.

### Bug

**3. Scrolling with a finger on the map drops what's in hand, and erases a refusal unread.**

It matters wherever the map doesn't fit the screen, as on a phone that's held sideways or zoomed in.

- Input: open First Wash on a touch screen of 844 by 390 pixels, or 667 by 375. Tap Cleo's hook at
  28. Bruno's 32 is off the screen, so swipe up on the grass until it shows, and tap it.
- Right answer: Cleo's line becomes 28–32. README.md says to pick one hook and then the other "by
  mouse, finger or keyboard", and scrolling isn't a move. At 844 by 390, that's what happens if the
  swipe is in the margin beside the map.
- What it did: the swipe dropped Cleo's rope with no message. The tap on 32 picked up Bruno's, and no
  line changed.
- It's the same upright at 390 by 844, zoomed in twice over: tap 37, slide the map to 49 and tap
  that. Nothing is hung, and the page says "Dov has no washing today."
- A balloon is dropped too. In Fair 1 at 844 by 390, take down Elke's line, tap Balloon, swipe down
  on the map and tap 20. That picks up Cleo's rope, and the balloon stays in the stall.
- For the refusal, scroll First Wash at 844 by 390 until 37 and 32 show, and join them by tapping or
  dragging. "Too short: Ada's white shirts need 45 m, and this is 41 m." is 250 pixels below the
  screen. It should still be there after a swipe on the map brings it into view, since README.md says
  that a refusal is shown below the map. By then it reads "Join a hook at a home with a basket…".

### For the owner to decide

- Should the limit on versions from before the fair cover the other valleys' pegs too? I earned three
  in First Wash, changed a line in Fair 1, put cdfc05b back and took down one line. Back in today's
  version, First Wash had no pegs, and there was no message. The old text was in "laundry.unread".
  README.md only warns of the fair's entries, which is all that 9a5e29c lost.
- Should a click right on a rope count for more than a hook nearby? In Fair 5, hang 31–38 and 18–47,
  pick a stone, and click Cleo's glowing rope just above the hook at 18. The stone goes on Ada's line,
  even at 1920 by 1000, where the click is 11 pixels clear of the hook. If 18 is free, the stone is
  dropped.
- Should Backspace take down what's in hand? It does nothing, even when the browser says that it's
  on a Mac. How to play says "Delete" there, which is what a Mac's Backspace key is labeled.

### What I tried, and found right

- Four earlier versions (6ee50c6, cdfc05b, 9a5e29c and 3186586). Each one's pegs carry over. Left open
  beside today's version, none of them cost it the fair's lines or pegs. The two that take those for
  damage saved nothing, which is safer than README.md says.
- All 991 made-up valleys, read off the page. A separate search of their 114,182 riggings agreed with
  every best time. None took over 0.15 seconds to open or to give its first hint.
- A killed browser that came back with three tabs, was killed again at once, or had its clock set back
  an hour. No peg was lost. Also Back to a cached page and a frozen tab, after another tab had played,
  and storage that was blocked, or cleared during play.
- A save of 300 KB, with all 991 made-up valleys. A move took under 0.1 seconds, and Valleys 0.7.
- 4,500 random mouse and key events in nine valleys, with Undo, Redo, Hint, Delete, P and resizing in
  mid-drag. Nothing crashed, and at each check the page agreed with its save.
- The afternoon's slider with shortcuts, Caps Lock, a Russian keyboard, odd valley numbers and dark
  mode. High contrast can be played, though it loses the bars and the hooks' colors.

I didn't try other browsers, a real phone or a screen reader.
