// The main screen.
import widgets/tabs
import ./inspector { Inspector }
import ./limits_panel { LimitsPanel }
import ./parts_panel { PartsPanel }
import ./readout { Readout }
import ./rules_panel { RulesPanel }
import ./stage { Stage }

pub view Workbench() {
  <main class="workbench">
    <Choices/>
    <section class="bench dark" aria-label="The tip">
      <header><Readout/></header>
      <Stage/>
      <Inspector/>
    </section>
  </main>
}

table Panel | title: Str {
  parts     | "Parts"
  rules     | "Rules"
  limits    | "Target and walls"
}

view Choices() {
  var panel = Panel.parts

  <aside class="choices" aria-label="Choices">
    <tabs.Tabs
      id="choices"
      class="panel-tabs"
      aria-label="Kinds of choice"
      items={Panel.all}
      selected={@panel}
      on.select={@panel = value}
    >
      view label(it) { {it.title} }
    </tabs.Tabs>
    <tabs.Panel id="choices">
      match @panel {
        :parts => <PartsPanel/>
        :rules => <RulesPanel/>
        :limits => <LimitsPanel/>
      }
    </tabs.Panel>
  </aside>
}
