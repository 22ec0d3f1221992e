// The pieces of a cross section that every drawing of one has.
import ../layout { Proposal }
import ../units { mm }
import ./artwork { Artwork, Tag }
import ./frame { Frame }

// The outer wall, the body that the parts are set in, and the center lines.
pub view Tube(proposal: Proposal, frame: Frame) {
  radius = frame.length(proposal.diameter / 2)
  end = radius + 14.0

  <circle class="tube" r={radius} fill="#aebbc6" stroke="#566573"/>
  <circle class="tube-body" r={frame.length(max(0, proposal.inner_radius()))} fill="#384857"/>
  <path
    d="M {-end} 0 H {end} M 0 {-end} V {end}"
    stroke="#7f909f"
    stroke-width="0.8"
    stroke-dasharray="14 4 2 4"
  />
}

// The parts, in a drawing that's only looked at.
pub view Parts(proposal: Proposal, frame: Frame) {
  for placed in proposal.placed() key placed.part.tag {
    (x, y) = frame.place(placed.center)
    <g class="part" transform="translate({x} {y})">
      <Artwork model={placed.part.model} frame={frame}/>
      <Tag tag={placed.part.tag} model={placed.part.model} frame={frame}/>
    </g>
  }
}

// The tube's diameter, on a dimension line at the height `y`.
pub view DiameterLine(diameter: Int, frame: Frame, y: F64) {
  x = frame.length(diameter / 2)

  <g class="dimension" fill="currentColor">
    <path
      d="M {-x} 22 V {y + 8.0} M {x} 22 V {y + 8.0} M {-x} {y} H {x}"
      stroke="currentColor"
      stroke-width="0.8"
    />
    <path d="M {-x} {y} l 12 -3.5 v 7 z M {x} {y} l -12 -3.5 v 7 z"/>
    <text y={y + 21.0} text-anchor="middle" font-size="17" font-weight="700">
      "Ø {mm(diameter)}"
    </text>
  </g>
}
