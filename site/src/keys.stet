// The keyboard's shortcuts.
import widgets/shortcuts { Command }
import ./controls
import ./game
import ./hand

type Shortcut = let_go | take_down | undo | redo | hint | play

const commands: List<Command<Shortcut>> = [
  Command { id: Shortcut.let_go, label: "Put the rope back", keys: "escape" },
  Command {
    id: Shortcut.take_down,
    label: "Take down the line, balloon or stone in hand",
    keys: "delete",
  },
  Command { id: Shortcut.take_down, label: "The same as Delete", keys: "backspace" },
  Command { id: Shortcut.undo, label: "Undo", keys: "mod+z" },
  Command { id: Shortcut.redo, label: "Redo", keys: "mod+shift+z" },
  Command { id: Shortcut.hint, label: "Hint", keys: "h" },
  Command { id: Shortcut.play, label: "Play or pause the afternoon", keys: "p" },
]

var listener = shortcuts.Listener()

pub fn press(event: KeyEvent) {
  shortcut = @listener.press(event, commands) else return
  match shortcut {
    :let_go => hand.let_go()
    :take_down => hand.take_down_what_is_held()
    :undo => game.undo_change()
    :redo => game.redo_change()
    :hint => game.ask_for_hint()
    :play => controls.play_or_pause()
  }
}

pub view Keys() { <shortcuts.Sheet commands={commands}/> }
