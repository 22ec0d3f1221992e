// A jet that no rule keeps beside a lens may be packed anywhere.
import icons { Icon }
import ../changes { untied_jets }
import ../studio

pub view JetWarnings() {
  jets = untied_jets(studio.chosen)

  if jets.is_empty() { return }

  <div class="row jet-warnings">
    for jet in jets {
      <span class="badge warning">
        <Icon name={icons.triangle_alert}/>"{jet.tag} isn't tied to a lens"
      </span>
    }
  </div>
}
