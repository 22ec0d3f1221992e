// A waterfall chart of how the diameter builds up, feature by feature.
import ../costs { Costs }
import ../studies
import ../units { mm, signed_mm }
import ../wording { feature_text }

pub view CostsPanel() {
  <section>
    <h2>"What each feature costs"</h2>
    <p class="hint">
      "Millimeters of diameter, in the order added. A free part fits in the gaps that were already there."
    </p>
    if studies.latest_costs is some(latest) {
      <div class.stale={not studies.are_costs_current}><Waterfall counted={latest}/></div>
    } else {
      <div class="skeleton"></div>
    }
  </section>
}

pub view Waterfall(counted: Costs) {
  total = counted.steps.last()?.diameter else counted.base

  <ol class="waterfall">
    <Row
      name="Outer wall"
      figure={mm(counted.base)}
      from={0}
      to={counted.base}
      total={total}
      color="#aebbc6"
    />
    for step in counted.steps key step.feature.tags[0] {
      <Row
        name={feature_text(step.feature)}
        figure={if step.cost == 0 { "free" } else { signed_mm(step.cost) }}
        from={step.diameter - step.cost}
        to={step.diameter}
        total={total}
        color={step.feature.model.family().color}
      />
    }
    <Row name="Whole tip" figure="Ø {mm(total)}" from={0} to={total} total={total} color="#5b6d7e"/>
  </ol>
}

view Row(name: Str, figure: Str, from: Int, to: Int, total: Int, color: Literal) {
  <li>
    <span class="name">{name}</span>
    <span class="track">
      <span
        class="bar"
        style.left="{percent(from, total)}%"
        style.width="{percent(to - from, total)}%"
        style.background-color={color}
      ></span>
    </span>
    <span class="figure" class.success={from == to}>{figure}</span>
  </li>
}

fn percent(part: Int, whole: Int) -> F64 { (100.0 * F64(part) / F64(whole)).round_to(1) }
