import icons { Icon }
import widgets/menus
import widgets/tabs
import ../concept { Concept }
import ../history
import ../presets { Preset }
import ../shortlist
import ../steps

pub table Screen | title: Str {
  workbench      | "Workbench"
  sheet          | "Concept sheet"
  shortlist      | "Shortlist"
}

pub view TopBar(edit screen: Screen, on.start: Concept) {
  <header>
    <h1><img src="/icon.svg" alt=""/>"Endoscope Tip Cross Section"</h1>
    <tabs.Tabs
      id="screens"
      class="screens"
      aria-label="Screens"
      items={Screen.all}
      selected={@screen}
      on.select={@screen = value}
    >
      view label(it) {
        {it.title}
        if it == :shortlist and not shortlist.kept.is_empty() { " ({shortlist.kept.size})" }
      }
    </tabs.Tabs>
    <div class="tools">
      <button
        class="ghost icon"
        aria-label="Undo"
        data-tip="Undo"
        disabled={not history.can_undo}
        on.click={steps.undo()}
      >
        <Icon name={icons.undo_2}/>
      </button>
      <button
        class="ghost icon"
        aria-label="Redo"
        data-tip="Redo"
        disabled={not history.can_redo}
        on.click={steps.redo()}
      >
        <Icon name={icons.redo_2}/>
      </button>
      <menus.Menu aria-label="Start from">
        view label() { "Start from" <Icon name={icons.chevron_down}/> }
        for preset in Preset.all {
          <menus.MenuItem on.click={on.start(Concept(preset))}>{preset.title}</menus.MenuItem>
        }
      </menus.Menu>
    </div>
  </header>
}
