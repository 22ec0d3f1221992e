// The concept sheet, which is only ever made from an accepted layout.
import icons { Icon }
import locale
import ../layout { Layout }
import ../measures { reading, thinnest_wall }
import ../steps
import ../studies
import ../studio
import ../units { mm }
import ../wording { rule_text }
import ./costs_panel { Waterfall }
import ./jet_warnings { JetWarnings }
import ./parts_table { PartsTable }
import ./plan { Plan, download_plan }
import ./readout { Readout, StillSearching }

pub view SheetScreen() {
  <main class="desk">
    if studio.accepted is some(tip) {
      <Toolbar/>
      <Sheet tip={tip}/>
    } else if studio.verdict is :searching {
      <p class="empty">"Packing… " <StillSearching/></p>
    } else {
      <p class="empty">
        "No fit found, so there's no sheet yet. The workbench shows what was missed."
      </p>
    }
  </main>
}

view Toolbar() {
  <div class="toolbar">
    <input
      aria-label="Concept name"
      maxlength="60"
      value={studio.title}
      on.change={steps.rename(value)}
    />
    <button on.click={download_plan(studio.title)}>
      <Icon name={icons.download}/>"Download drawing"
    </button>
    <button class="primary" on.click={Window.print()} disabled={not studies.are_costs_current}>
      <Icon name={icons.printer}/>"Print or save as PDF"
    </button>
  </div>
}

view Sheet(tip: Layout) {
  var today = locale.local_date(Clock.now())

  has_own = tip.proposal.design.parts.any(part => part.model is :own(_))
  invented = if has_own { "built-in parts" } else { "parts" }

  <article class="paper light">
    <header>
      <div>
        <span class="caption">
          "Endoscope tip concept" if @today is some(day) { " · {day}" }
        </span>
        <h2 class="title">{studio.title}</h2>
      </div>
      <Readout/>
    </header>
    <div class="column">
      <Plan tip={tip}/>
      <Figures tip={tip}/>
    </div>
    <div class="column">
      <PartsTable tip={tip}/>
      <div>
        <h3 class="caption">"Cost in diameter, in the order added"</h3>
        if studies.are_costs_current and studies.latest_costs is some(counted) {
          <Waterfall counted={counted}/>
        } else {
          <p class="muted">"Counting…"</p>
        }
      </div>
    </div>
    <footer>
      <JetWarnings/>
      <RulesKept tip={tip}/>
      <p class="muted">
        "Dimensions are in millimeters, from the tube's axis. This is the smallest tip that the search found, and a smaller one may exist. The {invented} are invented. Not for manufacture."
      </p>
    </footer>
  </article>
}

view Figures(tip: Layout) {
  parts = tip.proposal.design.parts
  limits = tip.proposal.design.limits

  <dl class="figures">
    <div><dt class="caption">"Target"</dt><dd>"Ø {mm(studio.target)}"</dd></div>
    <div><dt class="caption">"Outer wall"</dt><dd>{mm(limits.outer_wall)}</dd></div>
    <div><dt class="caption">"Minimum wall"</dt><dd>{mm(limits.wall)}</dd></div>
    if thinnest_wall(tip.proposal) is some(wall) {
      <div>
        <dt class="caption">"Thinnest as drawn"</dt>
        <dd>"{mm(wall.thickness)}, {parts[wall.first].tag} to {parts[wall.second].tag}"</dd>
      </div>
    }
  </dl>
}

view RulesKept(tip: Layout) {
  if tip.proposal.design.rules.is_empty() { return }

  <h3 class="caption">"Rules kept"</h3>
  <ul class="kept">
    for index, rule in tip.proposal.design.rules key index {
      measured = reading(tip.proposal, rule) else continue
      <li><b>{rule_text(rule)}</b> ": {measured}"</li>
    }
  </ul>
}
