// The keyboard's shortcuts.
import widgets/shortcuts { Command, Listener }

import ./hand
import ./studio
import ./tools { Tool }

type Action = choose(Tool) | cancel | undo | redo

const others: List<Command<Action>> = [
  Command { id: :cancel, label: "Drop the stroke", keys: "escape" },
  Command { id: :undo, label: "Undo", keys: "mod+z" },
  Command { id: :redo, label: "Redo", keys: "mod+shift+z" },
  Command { id: :redo, label: "Redo", keys: "mod+y" },
]

const commands = others
  + Tool.all.map(tool => Command { id: Action.choose(tool), label: tool.label, keys: tool.key() })

var listener = Listener()

pub fn press(event: KeyEvent) {
  pressed = @listener.press(event, commands) else return
  match pressed {
    :choose(tool) => hand.choose(tool)
    :cancel => hand.cancel()
    :undo => studio.undo()
    :redo => studio.redo()
  }
}
