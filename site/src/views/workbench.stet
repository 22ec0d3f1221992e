// The main screen.
import widgets/tabs
import ../studio
import ./costs_panel { CostsPanel }
import ./flip_buttons { FlipButtons }
import ./inspector { Inspector }
import ./jet_warnings { JetWarnings }
import ./keep_button { KeepButton }
import ./limits_panel { LimitsPanel }
import ./no_fit { NoFit }
import ./parts_panel { PartsPanel }
import ./readout { Readout, SearchLonger }
import ./rules_panel { RulesPanel }
import ./savings { Savings }
import ./stage { Stage }
import ./trade_off { TradeOff }
import ./unlisted_parts { UnlistedParts }

pub view Workbench() {
  <main class="workbench">
    <Choices/>
    <section class="bench dark" aria-label="The tip">
      <header>
        <Readout/>
        <div class="actions"><SearchLonger/><KeepButton/></div>
      </header>
      <Stage/>
      <FlipButtons/>
      <Inspector/>
    </section>
    <aside class="findings" aria-label="Findings">
      <JetWarnings/>
      <UnlistedParts/>
      if studio.verdict is :no_fit_found {
        <NoFit/>
      } else {
        <CostsPanel/>
        <TradeOff/>
        <Savings/>
      }
    </aside>
  </main>
}

table Panel | title: Str {
  parts     | "Parts"
  rules     | "Rules"
  limits    | "Target and walls"
}

view Choices() {
  var panel = Panel.parts

  <aside class="choices" aria-label="Choices">
    <tabs.Tabs
      id="choices"
      class="panel-tabs"
      aria-label="Kinds of choice"
      items={Panel.all}
      selected={@panel}
      on.select={@panel = value}
    >
      view label(it) { {it.title} }
    </tabs.Tabs>
    <tabs.Panel id="choices">
      match @panel {
        :parts => <PartsPanel/>
        :rules => <RulesPanel/>
        :limits => <LimitsPanel/>
      }
    </tabs.Panel>
  </aside>
}
