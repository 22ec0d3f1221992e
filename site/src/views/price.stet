import ../changes { Change }
import ../studies
import ../studio
import ../units { signed_mm }

// What a change would do to the diameter.
pub view Price(change: Change, ...span) {
  <span class="price" ...>
    match studies.quote(change) {
      :searching => if studio.verdict is not :no_fit_found { <span class="muted">"…"</span> }
      :no_fit_found => <span class="badge danger">"no fit found"</span>
      :fits(diameter) => {
        extra = diameter - studio.proposal.diameter
        if extra != 0 {
          <span class="badge" class.success={extra < 0}>{signed_mm(extra)}</span>
        } else if change is :add(_) {
          <span class="badge success">"free"</span>
        } else {
          <span class="badge">"no change"</span>
        }
      }
    }
  </span>
}
