# Laundry Over the Valley

This is a puzzle about washing lines, which you play in a web page. The households on these peaks
have nowhere to hang their washing except across the valley, and wherever two lines cross, the upper
one drips on the lower. You string the lines so that everything is dry by sunset, and then watch the
afternoon play out.

It's written in Stet, whose pages are experimental. You need Stet and Node 22.15 or later to run it.

    stet run --watch    # serves the game at http://127.0.0.1:8080

## How to play

Drag from a hook at a home with a basket to a hook across the valley, or pick one and then the
other, by mouse, finger or keyboard. Pick either end of a line to move it. The washing list shows
when each load will be dry, and the side view shows why a line is above or below another. If you're
stuck, press Hint.

Some valleys are at the fair, where a balloon or a stone bends a line. Drag one from the stall below
the map to a line, or pick it and then the line or either of its hooks. Pick one that's tied to move
it. To take it off, drag it back to the stall, or pick it and press "Take it off".

Delete and Backspace both take down the line, balloon or stone that's in hand.

### An example: First Wash

Each hook shows its height in meters. The game opens with Cleo's sheets out from 12 to 60, and with
Ada's and Bruno's washing in their baskets.

1. Pick Ada's hook at 37, and then 32. The page says "Too short: Ada's white shirts need 45 m, and
   this is 41 m."
2. The rope is still in your hand, so pick 49. Ada's row reads "No drips, dry at 12:45 pm".
3. Pick Bruno's hook at 32, and then 28. His line passes under Ada's and over Cleo's, so Cleo's row
   reads "After Bruno, dry at 3:45 pm". That would earn only two pegs, since the best time is
   2:00 pm.
4. Pick 28, and then 52, to move Bruno's line clear of Cleo's. Now Bruno's washing is dry at
   1:00 pm, Ada's at 1:45 pm and Cleo's at 2:00 pm.
5. Press "Start the afternoon", and watch, or press "Skip to sunset". It's "A perfect wash day", and
   you earn three pegs.

A test in app.tests follows these steps.

## The rules

SPEC.md is only a brief, so the rules are all here. The 2 m between lines, the line from one's own
home, the limits on waiting and the pegs are this page's choices.

### Lines

- A line is straight on the map, and runs from a hook at its load's own home to one at another home.
- It has to be as long as its load needs, measured straight from hook to hook, along its slope.
- Which of two lines is higher is decided at the place where they cross. They need 2 m between them
  there, or they would touch, and the new one is refused. So is a line that shares a hook with
  another, or runs along it.

### Drying and pegs

- A load drips until it's dry. It finishes exactly its drying time after the last load above it, or
  after noon if there's none.
- Loads that drip on each other in a circle are highlighted, and never dry. Nor does anything below
  them. For each such load, "Waiting forever" names all those right above it that never dry either.
- Red washing turns whites pink if it drips right on them. The pink goes no further.
- An afternoon earns one peg if every load is dry by sunset, and nobody has waited longer than they
  will stand. It earns a second if nothing is pink as well, and a third if it's also as quick as
  that can be done. A worse afternoon never takes a peg away.

### Balloons and stones

- A balloon lifts the middle of a line by 10 m, and a stone pulls it down by 10 m. The line runs
  straight from each hook to that middle, and the heights at its crossings are those of the bent
  line.
- Only the fair's valleys offer them, two at most, and no more are ever out than are offered. A line
  holds only one.
- Tying one on, moving it and taking it off are each one step, which is judged only by how it ends.
  If two lines would touch, the step is refused, names both owners and changes nothing. Otherwise it
  counts like any other change to the lines.
- A household's line keeps its balloon or stone however it's restrung, even if both ends move at
  once, and is judged with it on. Taking the line down frees it.

### Putting a line back

- While a load is in its basket, its row offers the last line that it had, however that came down,
  as in "Put back 41–42 with a balloon". A line that was only tried out doesn't count, and a load
  that has had none offers nothing.
- Pressing the button hangs that line on the same hooks, with its balloon or stone, as one change.
  No other household's line changes, so putting a line straight back leaves every line, balloon,
  stone and time as it was.
- It counts as the newest line, which can change who's named if two neighbors are equally to blame
  for a wait or a stain.
- It's refused if one of its hooks has been taken, if it would touch another line, or if no balloon
  or stone of its kind is free. It never goes up bare instead. The refusal names who's in the way
  and changes nothing, and the row goes on offering the line.

### Hints

- From any legal start, following the hints earns three pegs. No hinted step is refused, and none is
  Put back. A line goes up bare, so a hint may take down a good line that's in its way, and hang
  that again later.
- Starting the afternoon ends a hint, which only comes back when Hint is pressed again.

### The valleys

- There are 1,007 valleys. The first eight lead on to Fair 1 to Fair 8, and those to valleys 9 to
  999, which are made up from their number.
- A number is always the same valley, since saves rely on that. The fair's are saved as 1001 to
  1008.
- No two hooks in a valley have the same height.
- The fair's first three are The Knot, Short Tempers and Market Day again, with their own lines and
  pegs. Each of the other five can be strung in more ways than the one before, has at most four ways
  that earn three pegs, and has room for a circle.
- No fair valley gives three pegs unless all that it offers is used.

### Taps, drags and scrolls

- A tap on a button does what that button said, at any size and scroll. So the page keeps still from
  a press until its click, or until it turns into a drag or a scroll. Even the afternoon's clock
  waits.
- Scrolling or zooming alone never changes a line, what's in hand or a refusal.
- A tap on the grass lets go of what's in hand. So does a drag that's interrupted, which ties
  nothing.
- One rule says which line a balloon or stone goes to, for a click, a tap, a drag and the preview
  alike. Right on a hook, or on a tied balloon or stone, it's the line that's tied to that, and none
  for a free hook. Anywhere else it's the nearest rope within 4.2 m on the map.

### The screen

- A hook has its own home's color, whoever's line it holds. It's a ring while it's free, and is
  filled in once it's tied.
- A balloon or stone is shown at its line's middle, or in the stall if it's free. It hides no hook,
  and a hook and a circle's "Never dries" sign never cover each other.
- A refusal is shown below the map. One of Put back is also shown in its row, where the list isn't
  beside the map.
- On a phone of 390 by 844 pixels, the whole map, the stall and each load's time are on the screen
  at once. The times are in a row below the map, where one that's after sunset is "too late".
- From 320 pixels wide up, with or without touch, the page never slides sideways. On a touch screen,
  each of the toolbar's buttons is at least 44 pixels wide and high.

### Saves and tabs

- Your lines and pegs are kept in the browser, and outlast its crashing.
- Another tab only interrupts this one if it changes the lines in the same valley.
- Undo and the lines that Put back offers aren't saved. Both are forgotten on such an interruption,
  a reload or a change of valley.
- Nothing that's done in another tab changes which valley this one shows, even after a reload. A new
  tab starts in the valley that was last chosen in any tab.
- A saved line that breaks the rules, or holds something that its valley can't spare, stays down
  with no message. The lines that are earlier in the save get first choice.

### Damaged saves

- An entry that can't be read costs only its own valley, which starts afresh. If the last played
  valley can't be read, a new tab starts in First Wash, and if nothing can be, the game starts
  afresh. A tab that was already open keeps what it had read.
- A misspelled field is damage too, but costs just that field if the entry can be read without it.
  With "pegs" misspelled a valley keeps its lines, and with "trinket" a line is bare.
- The page says that some progress couldn't be read, until the next change is saved. That sets the
  damaged text aside in the browser, as "laundry.unread", though an earlier version's save stays
  where it is.

## Limits

- The game has only been tried in Chromium, with emulated phones, and never with a screen reader. In
  high contrast it can be played, but loses the list's bars and the hooks' colors.
- A finger that lands on a hook, a balloon or a stone drags it, even as part of a pinch, and doesn't
  scroll or zoom. So a pinch that starts on a hook can move a line.
- On a phone, a hook's button can cover part of a neighbor's rope, and a tap there means the hook.
  If the phone is held sideways, you may have to scroll to read a refusal.
- Undo keeps the last 1,000 changes.
- Start over doesn't ask first. Where it restores a valley's opening line, Put back doesn't offer
  the one that you had, so only Undo brings that back.
- Browsers have no lock on their storage, so if two tabs save within a few milliseconds, one change
  may be lost with no message, even if they're in different valleys.
- After a crash, the page may open on a valley that was played a little earlier.
- If damage gives two entries the same number, that valley keeps the more pegs, and the lines that
  fit it better. If both sets of lines fit, it gets the first, which may be the wrong one. If damage
  leaves a line bare, a neighbor's that would then touch it may stay down.
- Going back to a version from before the fair may cost any valley's progress, with no message.

## What's proved

The proofs hold for any hooks and loads. They cover the rules, and not the page around them.

- One line drips on another exactly when they cross and it's at least 2 m higher there, with any
  bend counted. They touch exactly when they meet less than 2 m apart in height, or lie along each
  other at any heights, even just end to end.
- Every line that's up goes to another home and is long enough, no two touch or share a hook, and no
  more balloons or stones are out than are offered. A line is refused exactly when it breaks one of
  those rules, and for one that it does break. A refusal changes no line.
- Joining two of a valley's hooks only hangs a home's own washing, from its own hook. If the first
  hook is free, it's that home's washing, or the other's if it has none. The line keeps its balloon
  or stone, and the neighbors' lines stay as they were.
- A balloon or stone can be tied on, moved or taken off exactly when it's there to take, any line
  that it goes to is up and bare, and no two lines would touch afterward. Nothing else changes.
- A household whose line is down is offered the last one that's remembered for it, and never a
  neighbor's. Put back hangs just that line, exactly when the rules allow, and changes no other.
  Putting one straight back is never refused, and changes no time.
- The drying times, the circles, the loads that never dry and whom they wait for, and the stains are
  all exactly as the rules say. Whoever is blamed for a stain has red washing right above it. No
  time depends on the order in which the lines went up, and working them out always ends without a
  crash.
- The pegs are awarded as the rules say, going by the valley's sunset and best time.
- If a hint suggests a step, the rules allow it.
- Whatever a save holds, each line that's hung from it joins two of its valley's hooks, with its own
  home's washing. An unchanged save brings its lines back just as they were. Adding a valley's lines
  to the save keeps its pegs, and changes no other valley.
- Once a damaged save's entries have been found, a valley with one gets just that entry's lines and
  pegs. One with several gets no fewer pegs than any of them, and one with none starts afresh.

The proofs rely on a valley having one home for each neighbor, and no two hooks of one height.
That's checked whenever a valley is made.

## What's only tested

- Every valley is as it was published, in native code and in JavaScript. Trying every way to string
  each one shows that it can earn three pegs, that its best time is the best, that no sign, balloon
  or stone covers a hook at the sizes of a 320-pixel phone, and that the fair is as promised. No
  valley has room for one line to lie along another, unless they share a hook.
- Hints are followed to three pegs from generated starts, and at the fair from every legal start.
  That also covers "These lines can't be bettered".
- What the page draws and says, refusals included, is read back and compared with the proved rules,
  or with answers that were worked out separately. Its fit is measured on nine screens. The scenery
  and the animations have only been looked at.
- Which hook, line or button a gesture means is tried by mouse, finger and keyboard, with
  interruptions, clumsy taps, swipes and pinches. After every event, the tests check that an
  afternoon only plays with all the washing out, nothing in hand and no hint.
- Undo, reloading, saving and which lines are remembered for Put back are compared with a plain
  model, in two tabs at once.
- Other tests kill Chromium, open an earlier version's save, and save good lines with one that
  breaks the rules. Finding the good entries in a damaged save and telling the player are only
  tested too.

These commands run the checks, some of which need Chromium.

    stet prove --thorough && stet test --thorough --scripts
    slow/plant.py    # plants each mistake of slow/mistakes.txt in a copy, in about 50 minutes

## The code

The program is in site/src, with the longer proofs in site/src/proofs. It calls a balloon or a stone
a trinket, and the lines that are up a rigging.

| Part | Files |
|-|-|
| The rules | geometry, valley, rigging, tying, drying, forecast, score |
| The puzzles | valleys, fair, wilds, solver, hints |
| The state | game, last_lines, saved, salvage, afternoon, side_view |
| The player's input | hand, gestures, aiming, stillness, keys |
| Words | refusals, diary, words, advice |
| The map | board, scenery, landscape, lines, pegging, passes, clothes, baskets, trinkets, signs, sunlight, place |
| The panels | app, toolbar, stall, timeline, times, profile, chain, pegs, controls, legend, atlas, help |

The tests are the .tests files beside the code, and the page's tests share the helpers in
player.tests. The scripts in test/ do what those can't, such as killing the browser.

The page uses Stet's look, icons, dialog, tooltips, shortcuts and extra/undo. It leaves out
extra/zoomable, because a drag on the map strings a line and every crossing has to stay in view, and
extra/sortable, because a balloon is dropped on a line and not in a list. The washing list is a
chart with no columns to sort, so it isn't an extra/data_table. Toasts don't fit either, since a
refusal changes as the pointer moves, and word of a damaged save has to stay until the next save.
