// The dialog that explains the game.
import widgets/dialog
import ./geometry { clearance }
import ./keys
import ./valley { Trinket }

pub view Help(on.close) {
  <dialog.Dialog class="help" aria-label="How to play" on.close={on.close()}>
    <h2 tabindex="-1" autofocus>"How to play"</h2>
    <ol>
      <li>
        <strong>"Hang every load. "</strong>
        "Start at a home with a basket, and join its hook to one at another home. The line has to be as long as the basket says, measured along its slope. A hook holds one line."
      </li>
      <li>
        <strong>"Mind the crossings. "</strong>
        "Whichever line is higher at the crossing drips on the other, and they need {clearance} m between them. The lower load only starts to dry when all those above it are dry. Lines that drip in a circle never dry."
      </li>
      <li>
        <strong>"Keep the peace. "</strong>
        "Some neighbors will only wait so long, and red washing turns the whites right below it pink."
      </li>
      <li>
        <strong>"At the fair, bend a line. "</strong>
        "A balloon lifts a line's middle by {Trinket.balloon.lift} m, and a stone pulls it down by {-Trinket.stone.lift} m. The line runs straight from each hook to that middle, and is still measured from hook to hook. It holds only one, and keeps it when it's moved."
      </li>
    </ol>
    <p>
      "To move a line, pick either of its hooks and then a new one. Tab goes from hook to hook, and Enter picks."
    </p>
    <p>
      "Once a line is down, Put back in its row hangs it again on the same hooks, with any balloon or stone that it held, so long as they're free and no line is in the way."
    </p>
    <p>
      "Pick a balloon or a stone below the map, and then a line or one of its hooks, or drag it there. Pick one that's tied to move it to another line, or to take it off."
    </p>
    <keys.Keys/>
    <button class="primary" on.click={on.close()}>"Back to the washing"</button>
  </dialog.Dialog>
}
