# Reviews

## 2027-01-09, of 22a5b52

Two bugs, both on phones. I found none in the puzzle's rules, or in what Put back remembers. All of
it was tried on the built page in Chromium, and a phone means its mobile emulation with touch.

### Bugs, worst first

**1. A tap on one household's Take down can take down a neighbor's line.**

- Input: on a phone that shows 390 by 664 pixels, or 375 by 667, open The Great Wash. Hang 25–24,
  26–47, 34–35, 49–45, 36–62 and 58–15, in that order. Swipe toward the list until the top 20 pixels
  or so of the side view are off the screen. Let the page stop, and tap the middle of Bruno's × once.
- Right answer: Bruno's line comes down and his row offers "Put back 25–24", since his button was
  pressed. No other line changes.
- What it did: the list jumped over 70 pixels during the tap. Bruno's line stayed up, and Dov's came
  down, with "Put back 36–62". That happened four times out of four. Undo gets it back.
- At 390 by 664 and that scroll, I tapped each × with each other line in the side view. Of those 30
  taps, 6 took down the wrong line and 13 did nothing.
- Put back misses too. Take down Bruno's and Dov's lines, tap Greta's name, scroll as above and tap
  "Put back 36–62". The list jumps 47 pixels, the line stays down, and there's no refusal.
- A tap can be lost with the whole side view showing. At 320 or 344 by 640, in Fair 3, hang 57–21,
  44–32 and 20–31, and tie the balloon to Cleo's. Scroll just past Ada's row and tap her ×. The list
  moves 15 pixels, and it takes a second tap.
- I didn't see any of this at 390 by 844, or 412 by 780.

**2. On a narrow phone, How to play is off the screen.**

- Input: open the page on a touch screen that's 320 pixels wide, a size that README.md names.
- Right answer: the toolbar fits, so that a new player can find the rules.
- What it did: the page is 364 pixels wide and slides sideways. How to play is from 320 to 364, with
  no sign that it's there. It's partly cut off at 344 and 360, and fits at 375.

### For the owner to decide

I tried these gaps that README.md names, and don't count them as bugs.

- Should two tabs that save at once be made safe? At the same instant, in different valleys, a change
  was lost with no message 10 times out of 10. At 20 ms apart, none was.
- Should Start over ask first? A reload after it loses the lines for good. And where it restores a
  valley's opening line, as for all four loads of Fair 1, Put back doesn't offer the player's own.
- If damage gives two entries one number and both fit, is the first one's lines good enough? Fair 1
  kept the second's three pegs with the first's lines. The page did say that there was damage.
- Should a misspelled field start its valley afresh, as README.md seems to say? With "trinkit" in a
  solved Fair 1, the pegs stayed, Ada's line went up bare, and Fritz's stayed down as it would have
  touched hers. The page did say that there was damage.

### What I tried, and found right

- About 2,700 random steps in the first eight valleys, all eight of the fair and four made-up ones,
  by mouse, keyboard, and touch at 390 by 844. They hung, took down, put back and bent lines, and used
  Hint, Undo, Redo, Start over and reload. After each, the tied hooks, balloons, stones, times, stains,
  pegs and offers agreed with a separate model. The hints then led to three pegs every time.
- Two tabs, in one valley and in two. Full storage, a killed browser, and 1,200 changes in a row, of
  which Undo keeps 1,000. Shortcuts with a dialog open, and the focus after Put back.
- Saves that were cut short or doubled, had something that the valley doesn't offer, or had an
  illegal line before good ones.

I didn't try other browsers, a real phone, or earlier versions of the page.
