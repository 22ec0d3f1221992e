// Lays out the labels of a dimensioned drawing, in a column on each side of the tube.
import ../layout { Placed, Proposal }
import ../units { mm }
import ../wording { dimensions_of }
import ./frame { Frame }

const column_x = 282.0
const column_height = 480.0

// A leader runs from `anchor`, on the thing that's described, to `label`.
pub data Callout {
  key title: Text,
  detail: Text,
  anchor: (F64, F64),
  label: (F64, F64) = (0.0, 0.0),
}

// Each column gets half of the parts, so that neither overflows.
pub fn callouts_for(proposal: Proposal, frame: Frame) -> List<Callout> {
  parts = proposal.placed().sorted_by(placed => placed.center.x)
  half = parts.size.ceil_div(2)
  left = parts[..half].map(placed => part_callout(placed, frame, -1.0))
  right = parts[half..].map(placed => part_callout(placed, frame, 1.0))
  in_column(left, -column_x) + in_column(right + [wall_callout(proposal, frame)], column_x)
}

fn in_column(take callouts: List<Callout>, x: F64) -> List<Callout> {
  callouts.sort_with((a, b) => a.anchor.1 < b.anchor.1)
  spacing = column_height / F64(callouts.size)
  for index, edit callout in callouts {
    callout.label = (x, ((F64(index) + 0.5) * spacing - column_height / 2.0).round())
  }

  callouts
}

// `side` is -1 for the left and 1 for the right.
fn part_callout(placed: Placed, frame: Frame, side: F64) -> Callout {
  model = placed.part.model
  (x, y) = frame.place(placed.center)
  Callout {
    title: "{placed.part.tag} {model.title()}",
    detail: dimensions_of(model),
    anchor: (x + side * frame.length(model.width() / 2), y),
  }
}

fn wall_callout(proposal: Proposal, frame: Frame) -> Callout {
  wall = proposal.design.limits.outer_wall
  middle = frame.length(proposal.inner_radius() + wall / 2)
  Callout { title: "Outer wall", detail: mm(wall), anchor: (0.28 * middle, -0.96 * middle) }
}
