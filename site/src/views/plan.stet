// The dimensioned drawing on the concept sheet.
import browser
import ../layout { Layout }
import ./callouts { Callout, callouts_for, font_size, reach_of }
import ./drawing { DiameterLine, Parts, Tube }
import ./frame { Frame }
import ./xml { fit_for_xml }

pub view Plan(tip: Layout) {
  frame = Frame.around(tip.diameter())
  axis_end = frame.length(tip.diameter() / 2) + 18.0
  callouts = callouts_for(tip.proposal, frame)
  (left, right) = (reach_of(callouts, -1.0), reach_of(callouts, 1.0))

  <svg
    id="plan"
    viewBox="{-left} -280 {left + right} 580"
    role="img"
    aria-label="Dimensioned cross section"
    font-family="Helvetica, Arial, sans-serif"
    font-size={font_size}
    fill="currentColor"
  >
    <Tube proposal={tip.proposal} frame={frame}/>
    <text x={axis_end} y="4" font-size="12">"X"</text>
    <text x="-4" y={-axis_end} font-size="12">"Y"</text>
    <DiameterLine diameter={tip.diameter()} frame={frame} y={266.0}/>
    <Parts proposal={tip.proposal} frame={frame}/>
    for callout in callouts { <Leader callout={callout}/> }
    <text x="-432" y="287" font-size="13">"Face view, in mm"</text>
  </svg>
}

view Leader(callout: Callout) {
  (x, y) = callout.label
  path = "M {callout.anchor.0} {callout.anchor.1} L {x - 14.0 * x.sign()} {y} H {x}"
  text_x = x + 6.0 * x.sign()

  <g class="callout" text-anchor={if x < 0.0 { "end" } else { "start" }}>
    // The pale line under the dark one keeps it visible over the tube.
    <path d={path} fill="none" stroke="white" stroke-width="2.6" opacity="0.6"/>
    <path d={path} fill="none" stroke="currentColor" stroke-width="0.8"/>
    <circle cx={callout.anchor.0} cy={callout.anchor.1} r="3" stroke="white"/>
    <text x={text_x} y={y - 3.0} font-weight="700">{callout.title}</text>
    <text x={text_x} y={y + 14.0}>{callout.detail}</text>
  </g>
}

// Offers the drawing that's on the page as an SVG file.
pub fn download_plan(title: Str) {
  element = document.get_element_by_id("plan") else return

  // The labels are already fit, but the tags on the parts come from saved text too, and the
  // serializer passes on any character.
  source = fit_for_xml(XMLSerializer().serialize_to_string(element))
  Files.download(File([source], "{title}.svg"))
}
