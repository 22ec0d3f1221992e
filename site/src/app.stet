import site
import widgets/shortcuts { Command }
import widgets/tabs
import widgets/toasts { ToastList }
import widgets/tooltips { Tooltips }
import ./studio
import ./views/comparison { Comparison }
import ./views/dragging
import ./views/sheet { SheetScreen }
import ./views/top_bar { Screen, TopBar }
import ./views/workbench { Workbench }

const config = site.Config { wasm: ["site/src/springs"] }

type Shortcut = undo | redo | cancel

const commands = [
  Command { id: Shortcut.undo, label: "Undo", keys: "mod+z" },
  Command { id: Shortcut.redo, label: "Redo", keys: "mod+shift+z" },
  Command { id: Shortcut.cancel, label: "Cancel", keys: "escape" },
]

fn run(shortcut: Shortcut) {
  match shortcut {
    :undo => studio.step_back()
    :redo => studio.step_forward()
    :cancel => {
      dragging.cancel()
      studio.select(none)
    }
  }
}

view Page() {
  var screen = Screen.workbench
  var listener = shortcuts.Listener()

  <div on.keydown={if @listener.press(event, commands) is some(shortcut) { run(shortcut) }}>
    <TopBar screen={edit @screen}/>
    <tabs.Panel id="screens" style.padding="0">
      match @screen {
        :workbench => <Workbench/>
        :sheet => <SheetScreen/>
        :shortlist => <Comparison on.open={@screen = :workbench}/>
      }
    </tabs.Panel>
    <ToastList/>
    <Tooltips/>
  </div>
}
