// The keys that work on every screen.
import widgets/shortcuts { Command }

pub type Shortcut = undo | redo | cancel

pub const commands = [
  Command { id: Shortcut.undo, label: "Undo", keys: "mod+z" },
  Command { id: Shortcut.redo, label: "Redo", keys: "mod+shift+z" },
  Command { id: Shortcut.cancel, label: "Cancel", keys: "escape" },
]

// The page's listener leaves a text field its own Undo and Redo, so a field has to ask.
pub fn shortcut_for(key: KeyEvent) -> Shortcut? {
  pressed = try shortcuts.keys_of(key)
  commands.first_where(command => command.keys == pressed)?.id
}
