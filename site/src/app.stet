import site
import widgets/dialog
import widgets/shortcuts
import widgets/tabs
import widgets/toasts { ToastList }
import widgets/tooltips { Tooltips }
import ./concept { Concept }
import ./own_parts
import ./replacing
import ./selection
import ./shortlist
import ./steps
import ./studio
import ./views/comparison { Comparison }
import ./views/dragging
import ./views/keys { Shortcut, commands }
import ./views/replace_dialog { ReplaceDialog }
import ./views/sheet { SheetScreen }
import ./views/top_bar { Screen, TopBar }
import ./views/workbench { Workbench }
import ./wording { SavedWork, unreadable_text }

const config = site.Config { wasm: ["site/src/springs"] }

fn run(shortcut: Shortcut) {
  match shortcut {
    :undo => steps.undo()
    :redo => steps.redo()
    :cancel => {
      dragging.cancel()
      selection.select(none)
    }
  }
}

live unreadable = SavedWork.all.filter(work => match work {
  :concept => studio.is_unreadable
  :shortlist => shortlist.is_unreadable
  :own_parts => own_parts.is_unreadable
})

// The notice outlasts the trouble, since the first change saves over a concept that can't be read.
task report_unreadable_work {
  var reported = List<SavedWork>()
  loop {
    if unreadable_text(@unreadable.filter(work => not reported.has(work))) is some(text) {
      toasts.show(text, kind: :error, duration: 0s)
    }

    reported = @unreadable
    await until @unreadable != reported
  }
}

view Page() {
  // No handler gets round the question about unkept work.
  claim never uses steps.open except [replacing.replace_with]
  claim never uses studio.save except [steps.step_to, steps.move_to]

  var screen = Screen.workbench
  var listener = shortcuts.Listener()

  action open(next: Concept, then: Screen) {
    skip if running

    if await replacing.replace_with(next) { @screen = then }
  }

  <div on.keydown={if @listener.press(event, commands) is some(shortcut) { run(shortcut) }}>
    <TopBar screen={edit @screen} on.start={open(value, @screen)}/>
    <tabs.Panel id="screens" style.padding="0">
      match @screen {
        :workbench => <Workbench/>
        :sheet => <SheetScreen/>
        :shortlist => <Comparison on.open={open(value, :workbench)}/>
      }
    </tabs.Panel>
    <ToastList/>
    <Tooltips/>
  </div>

  // These are outside the shortcuts, so that their Escape does nothing else.
  <ReplaceDialog/>
  <dialog.ConfirmDialog/>
}
