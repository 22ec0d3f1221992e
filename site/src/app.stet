import site
import widgets/shortcuts { Command }
import widgets/tooltips { Tooltips }
import ./studio
import ./views/top_bar { TopBar }
import ./views/workbench { Workbench }

const config = site.Config { wasm: ["site/src/springs"] }

type Shortcut = undo | redo

const commands = [
  Command { id: Shortcut.undo, label: "Undo", keys: "mod+z" },
  Command { id: Shortcut.redo, label: "Redo", keys: "mod+shift+z" },
]

fn run(shortcut: Shortcut) {
  match shortcut {
    :undo => studio.step_back()
    :redo => studio.step_forward()
  }
}

view Page() {
  var listener = shortcuts.Listener()

  <div on.keydown={if @listener.press(event, commands) is some(shortcut) { run(shortcut) }}>
    <TopBar/>
    <Workbench/>
    <Tooltips/>
  </div>
}
