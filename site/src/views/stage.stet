// The cross section that the planner works on.
import ../layout { Proposal }
import ../selection
import ../studio
import ../units { mm }
import ./dragging
import ./drawing { DiameterLine, Tube }
import ./frame { Frame }
import ./piece { Piece }

const size = 580.0

// A target that's far wider than the tip is left out of view, or the parts would be tiny.
live is_target_near =
  studio.target <= 2 * studio.proposal.diameter or studio.proposal.centers.size < 3

live fitted =
  Frame.around(max(studio.proposal.diameter, if @is_target_near { studio.target } else { 0 }))

live shown = dragging.preview else dragging.base
live at_fault = @shown.faults().flat_map(fault => fault.tags())

pub view Stage() {
  // A drag that was under way when the stage last went has lost its release.
  task forget_old_drag { dragging.cancel() }

  // The scale holds still during a drag, or the part would slip from under the pointer.
  frame = dragging.held_frame else @fitted

  <div class="stage">
    <svg
      id="stage"
      viewBox="-290 -280 {size} {size}"
      role="group"
      aria-label="Cross section of the tip"
      class.dragging={dragging.preview is not none}
      on.pointermove={dragging.follow(event, size / event.width)}
      on.pointerup={dragging.drop(event)}
      on.pointercancel={dragging.cancel()}
    >
      // A press would take the part's fields away before they had reported what was typed.
      <g role="presentation" on.click={selection.select(none)}>
        <rect x="-290" y="-280" width={size} height={size} fill="transparent"/>
        <Tube proposal={@shown} frame={frame}/>
      </g>
      if @is_target_near { <TargetRing frame={frame}/> }
      // The last tip stays drawn during a search, but loses its diameter if an own part has
      // changed.
      if @shown.accepted_diameter() is some(diameter)
          and diameter > 0
          and studio.chosen.has_own_parts_of(@shown.design) {
        <DiameterLine diameter={diameter} frame={frame} y={266.0}/>
      }
      <RuleLines proposal={@shown} frame={frame}/>
      for placed in @shown.placed() key placed.part.tag {
        <Piece placed={placed} frame={frame} is_at_fault={@at_fault.has(placed.part.tag)}/>
      }
      <text class="keys" x="284" y="-257">
        "Arrows move · Enter pins · Space edits · Delete removes"
      </text>
    </svg>
  </div>
}

view TargetRing(frame: Frame) {
  radius = frame.length(studio.target / 2)

  <g class="target">
    <circle r={radius}/>
    <path d="M -284 -262 h 26"/>
    <text x="-250" y="-257">"Target Ø {mm(studio.target)}"</text>
  </g>
}

// Neighbors are joined by a bar, and opposites by a dotted line.
view RuleLines(proposal: Proposal, frame: Frame) {
  for index, rule in proposal.design.rules key index {
    [a, b] = rule.tags().filter_map(tag => proposal.outline_of(tag)) else continue
    (from, to) = (frame.place(a.center), frame.place(b.center))
    <line
      class={if rule is :neighbors(_, _) { "neighbors" } else { "opposite" }}
      x1={from.0}
      y1={from.1}
      x2={to.0}
      y2={to.1}
    />
  }
}
