// The chart that planners are always asked for: the tool channel's bore against the tip's diameter.
import ../catalog { Family, Model }
import ../concept { Verdict }
import ../design { Part }
import ../studies
import ../studio
import ../units { millimeters, mm }

const widths = Family.channel.built_ins()

data Trial { key model: Model, verdict: Verdict }

fn Trial.diameter(self) -> Int? {
  if @verdict is :fits(diameter) { diameter } else { none }
}

// The diameters at the bottom and the top of the plot.
data Scale { low: Int, high: Int }

fn Scale.y_of(self, diameter: Int) -> F64 {
  (108.0 - 86.0 * F64(diameter - @low) / F64(max(1, @high - @low))).round_to(1)
}

fn x_of(model: Model) -> F64 {
  (least, most) = (widths[0].bore(), widths[widths.size - 1].bore())
  20.0 + 270.0 * F64(model.bore() - least) / F64(most - least)
}

pub view TradeOff() {
  part = studies.channel else return
  trials = widths.map(model => Trial { model, verdict: studies.quote(:swap(part.tag, model)) })

  <section class="trade-off">
    <h2>"Wider channel or thinner tube?"</h2>
    <p class="hint">{conclusion(trials, studio.target)} " Click a point to swap {part.tag}."</p>
    <Chart part={part} trials={trials}/>
  </section>
}

fn conclusion(trials: [Trial], target: Int) -> Text {
  if trials.any(trial => trial.verdict is :searching) { return "Trying each width…" }
  widest = trials.last_where(trial => trial.diameter() is some(diameter) and diameter <= target)
    else return "No fit found within Ø {mm(target)} at any width."
  "The widest found to fit Ø {mm(target)} is the {widest.model.title()}."
}

view Chart(part: Part, trials: [Trial]) {
  figures = (trials.filter_map(trial => trial.diameter()) + [Int(studio.target)]).sorted()
  scale = Scale { low: figures[0], high: figures[figures.size - 1] }
  target_y = scale.y_of(studio.target)

  <svg viewBox="0 0 310 156" role="group" aria-label="Tip diameter for each channel">
    <path class="axis" d="M 0 122 H 310"/>
    <text x="155" y="153">"Tip diameter by channel bore, in mm"</text>
    <path class="target" d="M 0 {target_y} H 310"/>
    <text class="target-label" x="55" y={target_y - 4.0}>"target"</text>
    for index in 1..trials.size {
      (left, right) = (trials[index - 1], trials[index])
      (some(from), some(to)) = (left.diameter(), right.diameter()) else continue
      <path
        class="curve"
        d="M {x_of(left.model)} {scale.y_of(from)} L {x_of(right.model)} {scale.y_of(to)}"
      />
    }
    for trial in trials { <Column part={part} trial={trial} scale={scale}/> }
  </svg>
}

view Column(part: Part, trial: Trial, scale: Scale) {
  fn adopt() { studio.apply(:swap(part.tag, trial.model)) }

  <g
    class="column"
    transform="translate({x_of(trial.model)} 0)"
    role="button"
    tabindex="0"
    aria-label="Swap to {trial.model.title()}"
    aria-describedby="trial-{trial.model.id()}"
    aria-pressed={trial.model == part.model}
    on.click={adopt()}
    on.keydown.enter={adopt()}
    on.keydown.space.prevent={adopt()}
  >
    <rect x="-17" y="0" width="34" height="141" rx="6"/>
    <text y="136">{millimeters(trial.model.bore()).to_fixed(1)}</text>
    <g id="trial-{trial.model.id()}" class="outcome">
      match trial.verdict {
        :searching => <text y="70">"…"</text>
        :no_fit_found => <text transform="translate(4 64) rotate(-90)">"no fit found"</text>
        :fits(diameter) => {
          <circle cy={scale.y_of(diameter)} r="5" class.over={diameter > studio.target}/>
          <text y={scale.y_of(diameter) - 10.0}>{mm(diameter)}</text>
        }
      }
    </g>
  </g>
}
