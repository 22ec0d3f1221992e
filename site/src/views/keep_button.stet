// The button on the workbench that puts the open concept on the shortlist.
import icons { Icon }
import ../shortlist
import ../studio

pub view KeepButton() {
  <button
    data-tip="Add this concept to the shortlist"
    disabled={studio.accepted is none or shortlist.has_current}
    on.click={shortlist.keep_current()}
  >
    <Icon name={if shortlist.has_current { icons.bookmark_check } else { icons.bookmark }}/>
    if shortlist.has_current { "Kept" } else { "Keep" }
  </button>
}
