# Laundry Over the Valley

A puzzle about washing lines. The households on these peaks have nowhere to hang their washing
except across the valley, and wherever two lines cross, the upper one drips on the lower. String
them so that everything is dry by sunset, and then watch the afternoon play out.

    stet run --watch    # serves it at http://127.0.0.1:8080, and needs Node 22.15 or later

Drag from a hook at a home with a basket to a hook across the valley, or pick one and then the
other, by mouse, finger or keyboard. Pick either end of a line to move it. The list shows when each
load will be dry, and the side view shows why a line is above or below another. There are eight
valleys to begin with, then eight at the fair, and numbers 9 to 999 are made up from their number.
Your lines and pegs are kept in the browser. If you take a line down, its row in the list offers to
put it back.

At the fair, a balloon or a stone bends a line. Drag one from the stall below the map to a line, or
pick it and then the line or either of its hooks. Pick one that's tied to move it. To take it off,
drag it back to the stall, or pick it and press "Take it off". Delete and Backspace both take down
the line, balloon or stone that's in hand.

It's written in Stet, whose pages are experimental. It has only been tried in Chromium.

## The rules

- A line is straight on the map, and runs from a hook at its load's own home to one at another home.
  No two hooks in a valley have the same height.
- It has to be as long as its load needs, measured straight from hook to hook, along its slope.
- Which of two lines is higher is decided at the place where they cross. They need 2 m between them
  there, or they would touch, and the new one is refused. So is a line that shares a hook with
  another, or runs along it.
- A load drips until it's dry. It finishes exactly its drying time after the last load above it, or
  after noon if there's none.
- Loads that drip on each other in a circle are highlighted, and never dry. Nor does anything below
  them. "Waiting forever" names, for each such load, all those right above it that never dry either.
- Red washing turns whites pink if it drips right on them. The pink goes no further.
- An afternoon earns one peg if every load is dry by sunset, and nobody has waited longer than they
  will stand. It earns a second if nothing is pink as well, and a third if it's also as quick as
  that can be done. A worse afternoon never takes a peg away.
- A circle's "Never dries" sign covers no hook, and no hook covers it.
- A hook has its own home's color, whoever's line it holds. It's a ring while it's free, and is
  filled in once it's tied.
- On a phone of 390 by 844 pixels, the whole map and each load's time are on the screen at once. The
  times are in a row below the map, where one that's after sunset is "too late".
- From 320 pixels wide up, with or without touch, the page never slides sideways. On a touch screen,
  each of the toolbar's buttons is at least 44 pixels wide and high.
- A tap on a button does what that button said, at any size and scroll. So the page keeps still from
  a press until its click, or until it turns into a drag or a scroll. Even the afternoon's clock
  waits.
- Scrolling or zooming alone never changes a line, what's in hand or a refusal. A tap on the grass
  lets go, and so does a drag that's interrupted, which ties nothing. A finger that lands on a hook,
  a balloon or a stone drags it, and doesn't scroll or zoom.
- Starting the afternoon ends a hint, which only comes back when Hint is pressed again.
- A number is always the same valley, since saved lines and pegs rely on that.
- Lines and pegs outlast a crash of the browser. Another tab only interrupts this one, and clears
  its Undo, if it changes the lines in the same valley.
- Nothing that's done in another tab changes which valley this one shows, even after a reload. A
  newly opened tab starts in the valley that was last chosen in any tab.
- An entry in a save that can't be read costs only its own valley, which starts afresh. If the last
  played valley can't be read, a new tab starts in First Wash. If nothing can be, the game starts
  afresh. A tab that was already open keeps what it had read.
- The page then says that some progress couldn't be read, until the next change is saved. That sets
  the damaged text aside in the browser, as "laundry.unread", though an earlier version's save stays
  where it is. A saved line that only breaks the rules isn't damage, and just stays down.
- A misspelled field is damage, and the page says so, but it may cost just that field. With "pegs"
  misspelled a valley keeps its lines, and with "trinket" a line is bare. The valley only starts
  afresh if its entry can't be read without the field.

The brief leaves some of this open. The 2 m, the line from one's own home, the limits on waiting and
the pegs are this page's choices.

### Putting a line back

- While a load is in its basket, its row offers the last line that it had, however that came down,
  as in "Put back 32–28" or "Put back 41–42 with a balloon". A line that was only tried out doesn't
  count, and a load that has had none offers nothing.
- Pressing it hangs that line on the same hooks, with its balloon or stone, as one change to the
  lines. No hint suggests it. It counts as the newest line, as if it had been strung by hand, which
  can change who's named if two neighbors are equally to blame for a wait or a stain.
- Taking a line down and putting it straight back leaves every line, balloon, stone and time as it
  was. Putting a line back changes no other household's line.
- So it's refused if one of its hooks has been taken, if it would touch another line, or if no
  balloon or stone of its kind is free. It never goes up bare instead. The refusal names who's in
  the way and changes nothing, and the row goes on offering the line.
- A refusal is shown below the map, and also in the row where the list isn't beside the map.
- These lines aren't saved, and are forgotten whenever Undo is.

### At the fair

- A balloon lifts the middle of a line by 10 m, and a stone pulls it down by 10 m. The line runs
  straight from each hook to that middle, and the heights at its crossings are those of the bent
  line. The code calls either one a trinket.
- A fair valley offers two at most, and no more are ever out. Valleys 1 to 999 offer none. A line
  holds only one.
- Tying one on, moving it to another line and taking it off are each one step, which is judged only
  by how it ends. If two lines would touch, it's refused, names both owners and changes nothing.
- One rule says which line is meant, for a click, a tap, a drag and the preview alike. Right on a
  hook, or on a tied balloon or stone, it's the line that's tied to that, and none for a free hook.
  Anywhere else it's the nearest rope within 4.2 m on the map.
- A household's line keeps its balloon or stone however it's restrung, even if both ends move at
  once, and is judged with it on. Taking the line down frees it.
- Each step is a change to the lines, for Undo, Start over, hints, the afternoon, saving and other
  tabs. A saved line with something that its valley can't spare stays down, with no message. The
  lines that are earlier in the save get first choice.
- The map shows each at its line's middle, hiding no hook. Those that are free are in the stall
  below the map, which fits a phone along with the map and the times.
- Fair 1 to Fair 8 come between The Great Wash and valley 9, and are saved as 1001 to 1008. The
  first three are The Knot, Short Tempers and Market Day again, with their own lines and pegs.
- Each of the other five has more legal ways than the one before, at most four that earn three pegs,
  and room for a circle. No fair valley gives three pegs unless all that it offers is used.
- From any legal start, following the hints earns three pegs, and no hinted step is refused. A line
  goes up bare, so a hint may take down a good line that's in its way, and hang that again later.

## What's proved

`stet prove` proves these for any hooks and loads, and not just those of the game's valleys.

The proofs cover the rules, and not the page around them. Which hook or button a tap lands on, what
the page draws and says, and what the browser stores and gives back are only tested.

Crossings (geometry.stet, valley.stet, forecast.stet):

- One line drips on another exactly when they cross and it's at least 2 m higher at that place,
  whichever was strung first. A balloon raises a line's middle by 10 m, and a stone lowers it as far.
- Two lines touch exactly when they meet on the map less than 2 m apart in height, or lie along each
  other at any heights. Meeting end to end in one straight row counts as lying along.

Hanging and bending lines (rigging.stet, tying.stet):

- Every line that's up goes to another home and is long enough, and no two touch or share a hook.
  No more balloons or stones are out than are offered.
- A line is refused exactly when it breaks one of those rules, and for a rule that it does break.
- Joining two of a valley's hooks only hangs a home's own washing, from one of its own hooks. If the
  first hook is free, it's that home's washing, or the other home's if the first has none. The line
  holds just what the household's line held before, and the neighbors' lines stay as they were.
- A balloon or stone can be tied on, moved or taken off exactly when it's there to take, any line
  that it goes to is up and bare, and no two lines would touch afterward. Nothing else changes. If
  it's refused because two lines would touch, they really would.
- A refusal changes no line, balloon or stone.

Putting a line back (last_lines.stet, tying.stet):

- A household whose line is down is offered the last one that's remembered for it, and never a
  neighbor's. Nothing is offered if its line is up, or if none is remembered. That the page
  remembers the lines at each change, and forgets them when it forgets Undo, is only tested.
- Put back hangs just that line, with its balloon or stone, exactly when the rules above allow it.
  It changes no other household's line.
- A line that's put straight back is never refused, and leaves every line, balloon, stone and drying
  time as it was.

Drying (forecast.stet):

- No load starts drying while it's dripped on. It starts at noon, or at the very minute that a load
  above it is dry, and takes exactly its drying time. No time depends on the order in which the
  lines went up.
- A load is in a circle exactly when a chain of drips leads from it back to itself, and its circle
  has just the neighbors on such chains. A load never dries exactly when it's in a circle, or a
  circle's drips reach it.
- A load waits forever for exactly those that drip right on it and never dry. There's at least one
  if it never dries itself, and none if it does.
- A load turns pink exactly when it's white and red washing drips right on it. The neighbor who's
  blamed owns such washing.
- Working out those times, circles and stains always ends, and never crashes.

Pegs and hints (score.stet, hints.stet):

- The pegs are awarded as the rules say, going by the valley's sunset and best time. That the best
  time really is the best, and can be reached, is only tested.
- If a hint suggests a step, the rules allow it. It's only tested that a step is suggested whenever
  one is needed, that the steps lead to three pegs, and that "These lines can't be bettered" is true.

Saves (valley.stet, rigging.stet, saved.stet, salvage.stet):

- Whatever a save holds, each line that's hung from it joins two hooks of its valley, and carries its
  own home's washing. Only what that valley offers is tied on.
- If a save is read back unchanged, its lines come back just as they were, with their balloons and
  stones. That good lines come back when they're saved with one that breaks the rules is only tested.
- Adding a valley's lines to the save keeps the most pegs that it has earned, and changes no other
  valley. Two tabs that save at once can still lose a change, as "What can still be lost" says.
- In a damaged save, a valley with one entry gets just that entry's lines and pegs. One with several
  gets no fewer pegs than any of them, and one with none starts afresh. Finding and reading the
  entries is only tested.

## What's checked at run time

That a valley has one home for each neighbor, and no two hooks of one height, is checked whenever
one is made. The proofs about a valley's lines rely on that.

## What's only tested

- That all 999 valleys and the fair's are as they were published, with the same hooks, loads,
  sunsets and best times. That's checked both as native code and as JavaScript (valleys.tests,
  test/).
- That each can earn three pegs, and that its best time is the best. That's checked by trying every
  rigging of them all (solver.tests).
- That the fair's valleys have 75, 389, 2,045, 2,685, 3,669, 5,006, 8,938 and 14,654 legal ways, and
  all else that's promised of them, again by trying every rigging (fair.tests). Valleys 1 to 999
  offer nothing (valleys.tests).
- That no valley has room for one line to lie along another, unless they share a hook. The rules
  would refuse that however far apart they were in height (valleys.tests).
- That following the hints earns three pegs, from generated starts, and at the fair from every legal
  start (hints.tests).
- That no sign covers a hook, and no balloon or stone does, in every rigging of every valley
  (signs.tests, trinkets.tests). That goes by their sizes on a phone 320 pixels wide.
- That the page shows what the proved rules say, including the highlight on a circle and "Pink
  from …". The map, list and chains are read back through whole afternoons, for riggings with
  circles, stains, tempers and late loads (screen.tests). Other tests have answers that were worked
  out separately, and cover the side view and the wording.
- That each hook has its home's color (screen.tests), and that the map and the times fit a phone in
  the first eight valleys, the fair's and the made-up one with the longest name (times.tests).
- That a damaged save's good entries are found, even if it's no longer JSON (salvage.tests), and
  that the page keeps them, tells the player and sets the text aside (damage.tests).
- Which hooks or line a gesture means, and undo, reloading and saving. Page tests string and bend
  lines by mouse, touch and keyboard, and try interruptions, clumsy taps and a second finger.
  Sessions in two tabs are compared with a plain model after each step (session.tests).
- That a tap does what its button said. Taps at buttons' very edges, on eight screens and at
  several scrolls, are compared with the same presses by keyboard (taps.tests).
- That swipes, pinches and the wheel change nothing that's shown or saved (scrolling.tests).
- Which line a balloon or stone goes to. Clicks, taps and drags on and around each hook of six fair
  valleys are compared with a plain model of the rule (aiming.tests).
- That the page fits nine screens from 320 pixels wide up, at each stage of a game (widths.tests),
  and that Backspace does what Delete does (keys.tests).
- What each row offers to put back, by that model and by the ticket's cases. The button is pressed by
  mouse, finger and keyboard, and measured in its row on phones of 390 and 320 pixels, in the same
  valleys as the times (last_lines.tests).
- That lines and pegs are still there after Chromium is killed (test/), and that an earlier
  version's are carried on (saved.tests).
- That the rope in hand is on a hook of this valley, and that an afternoon only plays with all the
  washing out, nothing in hand and no hint. These are checked after every event of the page tests.

The scenery and the animations have only been looked at.

    stet prove --thorough && stet test --thorough --scripts    # some tests need Chromium
    slow/plant.py    # plants each mistake of slow/mistakes.txt in a copy, in about 50 minutes

## What can still be lost

- Browsers have no lock on their storage, so if two tabs save within a few milliseconds, one change
  may be lost.
- Undo and Put back are forgotten on a reload or a change of valley, and with them any lines that
  were taken down. Start over doesn't ask first.
- If damage gives two entries the same number, that valley keeps the more pegs, and the lines that
  fit it better. If both sets of lines fit, it may get the wrong one.
- After a crash, the page may open on a valley that was played a little earlier.
- Going back to a version from before the fair may cost any valley's progress.

## The code

It's all in site/src, with the longer proofs in site/src/proofs.

| Part | Files |
|-|-|
| The rules | geometry, valley, rigging, drying, forecast, score |
| The puzzles | valleys, fair, wilds, solver, hints |
| The state | game, last_lines, saved, salvage, hand, afternoon, keys |
| Words | tying, diary, words, advice |
| The map | board, scenery, landscape, lines, pegging, passes, clothes, baskets, trinkets, signs, sunlight, place |
| The panels | app, toolbar, stall, timeline, times, profile, chain, pegs, controls, legend, atlas, help |

It uses Stet's look, icons, dialog, tooltips, shortcuts and extra/undo. It leaves out four parts
that might have fit:

- extra/zoomable, because a drag on the map strings a line, and every crossing has to stay in view.
- extra/sortable, because a balloon is dropped on a line at any point along it, and not in a list.
- extra/data_table, because the washing list is a chart of at most six bars on one time scale, with
  no columns to sort or filter.
- Toasts, because a refusal is shown while the line is still being aimed, and has to change as the
  pointer moves. Word of a damaged save has to stay until the next save, in any tab.
