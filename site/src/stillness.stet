// Keeps the page still from a press until its click. A new preview can move the buttons, and a
// click goes to whichever is there when the press ends.
import ./game
import ./gestures
import ./hand { Target }
import ./side_view
import ./valley { Neighbor }

// How long after a finger lifts its click may still come. A phone may wait for a second tap first.
const click_delay = 500ms

// What a press can change before its click, just by moving the focus or the pointer.
pub data Preview { aim: Target?, last_watched: Neighbor? }

var preview_at_press: Preview? = none

// The preview for the page to show.
pub live preview = @preview_at_press
  else Preview { aim: hand.aim, last_watched: side_view.last_watched }

pub live is_page_still = @preview_at_press is not none

// The trial that's shown is of a hook in this valley, even if it has been kept from before.
tested claim if @preview.aim is some(:hook(hook)) { game.valley.hooks().has(hook) }

// A finger or a mouse went down anywhere on the page.
pub action keep_page_still(event: PointerEvent) {
  restart if running

  if gestures.is_main_press(event) { @preview_at_press = @preview }

  // This is for a press that leads to no click.
  await Window.wait_for(["pointerup", "contextmenu", "blur"])
  await sleep(click_delay)
  let_page_move()
}

task end_stillness {
  loop {
    await Window.wait_for(["click", "pointercancel"])
    let_page_move()
  }
}

pub fn let_page_move() { @preview_at_press = none }
