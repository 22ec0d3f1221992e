// The shortlist's concepts side by side, thinnest first, all at one scale.
import ../concept { Concept }
import ../shortlist
import ../units { mm, signed_mm }
import ../wording { contents_text }
import ./drawing { Parts, Tube }
import ./frame { Frame }

pub view Comparison(on.open: Concept) {
  // A saved layout that the judge refuses goes last, and no other is compared with it.
  live entries =
    shortlist.kept.sorted_by(entry => (entry.verdict() is not :fits(_), entry.proposal.diameter))
  live widest = @entries.map(entry => entry.proposal.diameter).max()

  <main class="desk" tabindex="-1">
    if @entries.first() is some(thinnest) and @widest is some(widest) {
      <h2>"Thinnest first, all at one scale"</h2>
      <div class="cards">
        for entry in @entries key entry {
          <Card
            entry={entry}
            frame={Frame.around(widest)}
            least={thinnest.proposal.diameter}
            on.open={on.open(entry)}
          />
        }
      </div>
    } else {
      <p class="empty">
        "Nothing is kept yet. Press Keep on the workbench to compare concepts here."
      </p>
    }
  </main>
}

view Card(entry: Concept, frame: Frame, least: Int, on.open) {
  <article class="card stack">
    <svg viewBox="-262 -262 524 524" role="img" aria-label="Cross section of {entry.title}">
      <Tube proposal={entry.proposal} frame={frame}/>
      <Parts proposal={entry.proposal} frame={frame}/>
    </svg>
    <div class="row">
      match entry.verdict() {
        :searching => <strong class="muted">"Not packed yet"</strong>
        :no_fit_found => <strong class="danger">"No fit found"</strong>
        :fits(diameter) => {
          <strong>"Ø {mm(diameter)} mm"</strong>
          <span class="badge" class.success={diameter == least}>
            if diameter == least { "thinnest" } else { {signed_mm(diameter - least)} }
          </span>
        }
      }
    </div>
    <h3>{entry.title}</h3>
    <p class="hint">{contents_text(entry.design)}</p>
    <div class="row">
      <button on.click={on.open()}>"Open"</button>
      <button class="ghost" on.click={shortlist.discard(entry)}>"Discard"</button>
    </div>
  </article>
}
