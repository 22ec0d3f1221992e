// What the nearest attempt missed, when a search finds no fit.
import icons { Icon }
import ../steps
import ../studio
import ../wording { fault_text }

pub view NoFit() {
  <div class="stack">
    <h2>"No fit found"</h2>
    <p>
      "The search didn't find a layout that keeps every rule, though one may still exist. The drawing shows its nearest attempt, which misses these:"
    </p>
    <ul class="list faults">
      for fault in studio.proposal.faults() key fault {
        <li>
          <div class="danger">{fault_text(fault)}</div>
          if fault is :broken(rule) {
            <button
              class="small"
              aria-label="Drop rule {fault_text(fault)}"
              on.click={steps.apply(:remove_rule(rule))}
            >
              "Drop rule"
            </button>
          }
        </li>
      }
    </ul>
    <p class="muted">
      "Search longer, or give it more freedom with fewer pins, fewer rules or more slack."
    </p>
    <div class="row">
      for part in studio.chosen.parts {
        if part.pin is not none {
          <button on.click={steps.apply(:unpin(part.tag))}>
            <Icon name={icons.pin_off}/>"Release {part.tag}"
          </button>
        }
      }
    </div>
  </div>
}
