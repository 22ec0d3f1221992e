// The chart that planners are always asked for: the tool channel's bore against the tip's diameter.
import ../catalog { Model }
import ../chart { Place, Trial, column_width, places_for, widest_within }
import ../design { Part }
import ../own_parts
import ../steps
import ../studies
import ../studio
import ../units { millimeters, mm }
import ../wording { choice_text }

// The diameters at the bottom and the top of the plot, and how far apart its rows are.
data Scale { low: Int, high: Int, row_height: Int }

fn Scale.y_of(self, diameter: Int) -> F64 {
  (108.0 - 86.0 * F64(diameter - @low) / F64(max(1, @high - @low))).round_to(1)
}

// A column has no room for a name, so an own channel has a letter, which is explained below.
live lettered = studies.widths.filter(model => model is :own(_))

fn letter(index: Int) -> Text { "{Char(u8('A' + index))}" }

pub view TradeOff() {
  part = studies.channel else return
  trials =
    studies.widths.map(model => Trial { model, verdict: studies.quote(:swap(part.tag, model)) })

  <section class="trade-off">
    <h2>"Wider channel or thinner tube?"</h2>
    <p class="hint">{conclusion(trials, studio.target)} " Click a point to swap {part.tag}."</p>
    <Chart part={part} trials={trials}/>
    if not @lettered.is_empty() {
      <dl class="letters">
        for index, model in @lettered key model {
          <dt>{letter(index)}</dt>
          <dd>{choice_text(model, own_parts.listed)}</dd>
        }
      </dl>
    }
  </section>
}

fn conclusion(trials: [Trial], target: Int) -> Text {
  if trials.any(trial => trial.verdict is :searching) { return "Trying each width…" }
  widest =
    widest_within(trials, target) else return "No fit found within Ø {mm(target)} at any width."
  article = if widest is :own(_) { "" } else { "the " }
  name = choice_text(widest, own_parts.listed, context: :in_sentence)
  "The widest found to fit Ø {mm(target)} is {article}{name}."
}

view Chart(part: Part, trials: [Trial]) {
  figures = (trials.filter_map(trial => trial.diameter()) + [Int(studio.target)]).sorted()
  scale = Scale {
    low: figures[0],
    high: figures[figures.size - 1],
    row_height: if @lettered.is_empty() { 143 } else { 157 },
  }

  places = places_for(trials.map(trial => trial.model.bore()))
  rows = places[places.size - 1].row + 1
  foot = rows * scale.row_height + 10

  <svg viewBox="0 0 310 {foot + 3}" role="group" aria-label="Tip diameter for each channel">
    for row in 0..rows {
      <g transform="translate(0 {row * scale.row_height})">
        <path class="axis" d="M 0 122 H 310"/>
        <path class="target" d="M 0 {scale.y_of(studio.target)} H 310"/>
        for index in 1..trials.size {
          (left, right) = (places[index - 1], places[index])
          if left.row != row or right.row != row { continue }
          (some(from), some(to)) =
            (trials[index - 1].diameter(), trials[index].diameter()) else continue
          <path class="curve" d="M {left.x} {scale.y_of(from)} L {right.x} {scale.y_of(to)}"/>
        }
      </g>
    }
    for index, trial in trials {
      <Column part={part} trial={trial} place={places[index]} scale={scale}/>
    }
    <text x="110" y={foot}>"Tip diameter by channel bore, in mm"</text>
    // The line's name is down here, where no point can be.
    <path class="target" d="M 245 {foot - 4} h 23"/>
    <text class="target-label" x="290" y={foot}>"target"</text>
  </svg>
}

view Column(part: Part, trial: Trial, place: Place, scale: Scale) {
  fn adopt() { steps.apply(:swap(part.tag, trial.model)) }

  <g
    class="column"
    transform="translate({place.x} {place.row * scale.row_height})"
    role="button"
    tabindex="0"
    aria-label="Swap to {choice_text(trial.model, own_parts.listed, context: :in_sentence)}"
    aria-describedby="trial-{trial.model.id()}"
    aria-pressed={trial.model == part.model}
    on.click={adopt()}
    on.keydown.enter={adopt()}
    on.keydown.space.prevent={adopt()}
  >
    <rect
      x={F64(-column_width) / 2.0}
      y="0"
      width={column_width}
      height={scale.row_height - 2}
      rx="6"
    />
    if @lettered.find(trial.model) is some(index) {
      <text class="bore" y="136">{mm(trial.model.bore())}</text>
      <text class="letter" y="150">{letter(index)}</text>
    } else {
      <text class="bore" y="136">{millimeters(trial.model.bore()).to_fixed(1)}</text>
    }
    <g id="trial-{trial.model.id()}" class="outcome">
      match trial.verdict {
        :searching => <text y="70">"…"</text>
        :no_fit_found => <text transform="translate(4 64) rotate(-90)">"no fit found"</text>
        :fits(diameter) => {
          <circle cy={scale.y_of(diameter)} r="5" class.over={diameter > studio.target}/>
          <text y={scale.y_of(diameter) - 10.0}>{mm(diameter)}</text>
        }
      }
    </g>
  </g>
}
