// The cross section that the planner works on.
import ../studio
import ../units { mm }
import ./drawing { DiameterLine, Tube }
import ./frame { Frame }
import ./piece { Piece }

// A target that's far wider than the tip is left out of view, or the parts would be tiny.
live is_target_near =
  studio.target <= 2 * studio.proposal.diameter or studio.proposal.centers.size < 3

live fitted =
  Frame.around(max(studio.proposal.diameter, if @is_target_near { studio.target } else { 0 }))

pub view Stage() {
  <div class="stage">
    <svg id="stage" viewBox="-290 -280 580 580" role="group" aria-label="Cross section of the tip">
      if @is_target_near { <TargetRing frame={@fitted}/> }
      <g on.pointerdown={studio.select(none)}><Tube proposal={studio.proposal} frame={@fitted}/></g>
      if studio.proposal.accepted_diameter() is some(diameter) and diameter > 0 {
        <DiameterLine diameter={diameter} frame={@fitted} y={266.0}/>
      }
      for placed in studio.proposal.placed() key placed.part.tag {
        <Piece placed={placed} frame={@fitted}/>
      }
    </svg>
  </div>
}

view TargetRing(frame: Frame) {
  radius = frame.length(studio.target / 2)

  <g class="target">
    <circle r={radius}/>
    <path d="M -284 -262 h 26"/>
    <text x="-250" y="-257">"Target Ø {mm(studio.target)}"</text>
  </g>
}
