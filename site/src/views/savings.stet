// What leaving out each feature would save. That isn't its cost, since later ones may have come to
// share the room that it made.
import icons { Icon }
import ../changes { Change }
import ../steps
import ../studio
import ../wording { feature_text }
import ./price { Price }

pub view Savings() {
  if studio.chosen.parts.is_empty() { return }

  <section>
    <h2>"If you left one out"</h2>
    <ul class="list savings" tabindex="-1">
      for feature in studio.chosen.features() key feature.tags[0] {
        removal = Change.remove(feature.tags[0])
        <li>
          <div>{feature_text(feature)}</div>
          <Price change={removal}/>
          <button
            class="ghost icon small"
            aria-label="Remove {feature_text(feature)}"
            on.click={steps.apply(removal)}
          >
            <Icon name={icons.trash_2}/>
          </button>
        </li>
      }
    </ul>
  </section>
}
