// The buttons under the drawing that mirror the tip.
import icons { Icon }
import ../flips { Flip }
import ../steps
import ../studio
import ./dragging

pub view FlipButtons() {
  <div class="row flips">
    for way in Flip.all {
      <button disabled={not studio.can_flip} on.click={flip(way)}>
        // These icons are named for the mirror's line.
        <Icon
          name={if way == :left_right { icons.flip_vertical_2 } else { icons.flip_horizontal_2 }}
        />
        {way.title}
      </button>
    }
  </div>
}

// A drag would go on showing the arrangement that it began with.
fn flip(way: Flip) {
  dragging.cancel()
  steps.flip(way)
}
