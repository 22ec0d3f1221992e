// Lays out the labels of a dimensioned drawing, in a column on each side of the tube.
import unicode
import ../layout { Placed, Proposal }
import ../units { mm }
import ../wording { details_of }
import ./frame { Frame }
import ./xml { fit_for_xml }

const column_x = 282.0
const column_height = 480.0

// The labels' font size, and how wide a built-in model's label may be.
pub const font_size = 15.0
const usual_width = 152.0

// A leader runs from `anchor`, on the thing that's described, to `label`.
pub data Callout {
  key title: Text,
  detail: Text,
  anchor: (F64, F64),
  label: (F64, F64) = (0.0, 0.0),
  width: F64 = usual_width,
}

// Each column gets half of the parts, so that neither overflows.
pub fn callouts_for(proposal: Proposal, frame: Frame) -> List<Callout> {
  parts = proposal.placed().sorted_by(placed => placed.center.x)
  half = parts.size.ceil_div(2)
  left = parts[..half].map(placed => part_callout(placed, frame, -1.0))
  right = parts[half..].map(placed => part_callout(placed, frame, 1.0))
  in_column(left, -column_x) + in_column(right + [wall_callout(proposal, frame)], column_x)
}

fn in_column(take callouts: List<Callout>, x: F64) -> List<Callout> {
  callouts.sort_with((a, b) => a.anchor.1 < b.anchor.1)
  spacing = column_height / F64(callouts.size)
  for index, edit callout in callouts {
    callout.label = (x, ((F64(index) + 0.5) * spacing - column_height / 2.0).round())
  }

  callouts
}

// `side` is -1 for the left and 1 for the right.
fn part_callout(placed: Placed, frame: Frame, side: F64) -> Callout {
  model = placed.part.model
  (x, y) = frame.place(placed.center)
  anchor = (x + side * frame.length(model.width() / 2), y)

  // A name may hold any character, and the sheet has to show and measure what the file will have.
  title = fit_for_xml("{placed.part.tag} {model.title()}")
  detail = details_of(model)
  if model is not :own(_) { return Callout { title, detail, anchor } }

  // The detail isn't bold, and is mostly figures and spaces.
  Callout { title, detail, anchor, width: max(room_for(title), 0.8 * room_for(detail)) }
}

// A downloaded drawing is shown in whatever font is at hand, so this is generous, even for bold.
fn room_for(text: Str) -> F64 {
  var ems = 0.0
  for char in text.chars {
    ems += match char {
      'A'..='Z' | 'm' | 'w' | '@' | '%' | '&' => 1.0
      ' '..='~' => 0.62
      else => if unicode.is_letter(char) { 1.1 } else { 1.3 }
    }
  }

  (ems * font_size).ceil()
}

// How far from the axis a drawing has to reach, to the left for -1 or the right for 1.
pub fn reach_of(callouts: [Callout], side: F64) -> F64 {
  var widest = usual_width
  for callout in callouts {
    if callout.label.0.sign() == side { widest = max(widest, callout.width) }
  }

  column_x + 6.0 + widest
}

fn wall_callout(proposal: Proposal, frame: Frame) -> Callout {
  wall = proposal.design.limits.outer_wall
  middle = frame.length(proposal.inner_radius() + wall / 2)
  Callout { title: "Outer wall", detail: mm(wall), anchor: (0.28 * middle, -0.96 * middle) }
}
