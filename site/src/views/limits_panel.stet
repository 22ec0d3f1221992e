// The diameter to aim for, and the walls that every layout has to keep.
import ../design { Limits, least_thickness, most_thickness }
import ../steps
import ../studio
import ./length_field { LengthField }

pub view LimitsPanel() {
  limits = studio.chosen.limits

  <div class="limits">
    <LengthField
      label="Target diameter"
      length={studio.target}
      low={1000}
      high={30_000}
      on.change={steps.set_target(value)}
    />
    <p>"The dashed ring. The search looks for the smallest tip, whatever the target."</p>
    <Thickness
      label="Minimum wall"
      length={limits.wall}
      on.change={steps.apply(:set_limits(Limits { ..limits, wall: value }))}
    />
    <p>"No two parts come closer than this."</p>
    <Thickness
      label="Outer wall"
      length={limits.outer_wall}
      on.change={steps.apply(:set_limits(Limits { ..limits, outer_wall: value }))}
    />
    <p>"No part comes closer than this to the outside."</p>
    <Thickness
      label="Slack"
      length={limits.slack}
      on.change={steps.apply(:set_limits(Limits { ..limits, slack: value }))}
    />
    <p>"How much more than its wall may lie between a part and its neighbor, or the rim."</p>
  </div>
}

view Thickness(label: Str, length: Int, on.change: Int) {
  <LengthField
    label={label}
    length={length}
    low={least_thickness}
    high={most_thickness}
    on.change={on.change(value)}
  />
}
