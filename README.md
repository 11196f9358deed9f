# Laundry Over the Valley

A puzzle about washing lines. The households on these peaks have nowhere to hang their washing
except across the valley, and wherever two lines cross, the upper one drips on the lower. String
them so that everything is dry by sunset, and then watch the afternoon play out.

    stet run --watch    # serves it at http://127.0.0.1:8080, and needs Node 22.15 or later

Drag from a hook at a home with a basket to a hook across the valley, or pick one and then the
other, by mouse, finger or keyboard. Pick either end of a line to move it. The list shows when each
load will be dry, and the side view shows why a line is above or below another. There are eight
valleys to begin with, and numbers 9 to 999 are made up from their number. Your lines and pegs are
kept in the browser.

It's written in Stet, whose pages are experimental. It has only been tried in Chromium.

## The rules

- A line is straight, and runs from a hook at its load's own home to one at another home. No two
  hooks in a valley have the same height.
- It has to be as long as its load needs, measured along its slope.
- Which of two lines is higher is decided at the place where they cross. They need 2 m between them
  there, or they would touch, and the new one is refused. So is a line that shares a hook with
  another, or runs along it.
- A load drips until it's dry. It finishes exactly its drying time after the last load above it, or
  after noon if there's none.
- Loads that drip on each other in a circle are highlighted, and never dry. Nor does anything below
  them.
- Red washing turns whites pink if it drips right on them. The pink goes no further.
- An afternoon earns one peg if every load is dry by sunset, and nobody has waited longer than they
  will stand. It earns a second if nothing is pink as well, and a third if it's also as quick as
  that can be done.

The brief leaves some of this open. The 2 m, the line from one's own home, the limits on waiting and
the pegs are this page's choices.

## What's proved

`stet prove` proves these for any hooks and loads, and not just those of the game's valleys.

- One line drips on another exactly when they cross and it's at least 2 m higher at that place. No
  crossing is missed, and it makes no difference which line was strung first (geometry.stet).
- Every line that's up goes to another home and is long enough. No two share a hook, and wherever
  one passes another there are 2 m between them. A line is refused only if it ends at its own home,
  is too short or counts as touching, and a refusal changes nothing (rigging.stet).
- No load starts drying while it's dripped on. It starts at noon, or at the very minute that a load
  above it is dry, and takes exactly its drying time (forecast.stet).
- No load in a circle ever dries, and a load only stays wet forever if one above it does too
  (drying.stet, forecast.stet).
- A load is stained exactly when it's white and red washing drips on it (forecast.stet).
- Given those times and a valley's best time, the pegs are awarded as above (score.stet).

## What's only tested

- That lines which never meet aren't refused as touching.
- Which loads are highlighted as a circle. That's compared with a plain model, for every way that
  four loads can drip on each other.
- That all 999 valleys can earn three pegs, and that their best times are the best. The search that
  finds those is compared with trying every rigging of the first eight.
- That following the hints earns three pegs.
- Everything that's drawn or said, and which load a gesture means. Page tests string lines by mouse,
  touch and keyboard, interrupt them, play afternoons, undo, reload and use two tabs. They read back
  the times, bars, crossings, side view and chains.

The scenery and the animations have only been looked at.

    stet prove --thorough && stet test --thorough --scripts    # some tests need Chromium

## The code

It's all in site/src.

| Part | Files |
|-|-|
| The rules | geometry, valley, rigging, drying, forecast, score |
| The puzzles | valleys, wilds, solver, hints |
| The state | game, saved, hand, afternoon, keys |
| Words | tying, diary, words, advice |
| The map | board, scenery, landscape, lines, pegging, passes, clothes, baskets, sunlight, place |
| The panels | app, toolbar, timeline, profile, chain, pegs, controls, legend, atlas, help |

It uses Stet's look, icons, dialog, tooltips, shortcuts and extra/undo. It leaves out three parts
that might have fit:

- extra/zoomable, because a drag on the map strings a line, and every crossing has to stay in view.
- extra/data_table, because the washing list is a chart of at most six bars on one time scale, with
  no columns to sort or filter.
- Toasts, because a refusal is shown while the line is still being aimed, and has to change as the
  pointer moves.
