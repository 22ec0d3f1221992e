// The headline above the drawing: the smallest diameter found, and how it compares with the target.
import icons { Icon }
import ../searches
import ../studies
import ../studio
import ../units { mm }

pub view Readout() {
  <div class="readout" role="status">
    <span class="caption">"Smallest tip found"</span>
    match studio.verdict {
      :searching => <strong id="diameter" class="muted">"Packing…"</strong>
      :no_fit_found => <strong id="diameter" class="danger">"No fit found"</strong>
      :fits(diameter) => {
        <strong id="diameter">"Ø {mm(diameter)} mm"</strong>
        <TargetBadge diameter={diameter} target={studio.target}/>
      }
    }
    <StillSearching/>
  </div>
}

pub view StillSearching() {
  if studies.is_still_searching {
    <span class="status still-searching">"Still searching"</span>
  }
}

pub view TargetBadge(diameter: Int, target: Int) {
  if diameter > target {
    <span class="badge warning">"No fit found within target: {mm(diameter - target)} mm over"</span>
  } else if diameter == target {
    <span class="badge success">"Exactly on target"</span>
  } else {
    <span class="badge success">"{mm(target - diameter)} mm under target"</span>
  }
}

pub view SearchLonger() {
  <button
    data-tip="Try thousands more arrangements"
    aria-busy={searches.search_longer.running}
    disabled={studio.verdict is :searching or studio.chosen.parts.is_empty()}
    on.click={searches.search_longer()}
  >
    <Icon name={icons.sparkles}/>"Search longer"
  </button>
}
