// Dragging a part. The others make way as it moves, but nothing changes until it's dropped.
import ../changes { changed }
import ../geometry { Coordinate, Point, max_coordinate }
import ../layout { Placed, Proposal }
import ../search { search }
import ../steps
import ../studio
import ./frame { Frame }

// A dragged part snaps to this many micrometers, which makes it easy to hit a center line.
const grid = 50

// A press that moves by fewer pixels than this is a click.
const click_slop = 4.0

// This few tries fit between two frames.
const preview_tries = 4

// `to` is none until the pointer has really moved.
type Drag {
  tag: Text,
  from: Point,
  to: Point?,
  frame: Frame,
  proposal: Proposal,
  pointer: Int,
  pressed_at: (F64, F64),
}

var drag: Drag? = none

pub live held_frame = @drag?.frame

// The arrangement that the stage works from. It holds still during a drag, even if a thinner tip
// turns up meanwhile.
pub live base = @drag?.proposal else studio.proposal

pub live preview = if @drag is some(held) and held.to is some(to) {
  search(changed(studio.chosen, :pin(held.tag, to)), @base, tries: preview_tries)
} else {
  none
}

pub fn grab(placed: Placed, frame: Frame, event: PointerEvent) {
  is_second_finger = @drag is some(held) and held.pointer != event.id
  if event.button != 0 or is_second_finger { return }
  @drag = Drag {
    tag: placed.part.tag,
    from: placed.center,
    to: none,
    frame,
    proposal: studio.proposal,
    pointer: event.id,
    pressed_at: (event.client_x, event.client_y),
  }
}

pub fn follow(event: PointerEvent, units_per_pixel: F64) {
  held = @drag else return
  (right, up) = (event.client_x - held.pressed_at.0, held.pressed_at.1 - event.client_y)
  if held.pointer != event.id or (held.to is none and right.hypot(up) < click_slop) { return }

  x = snapped(held.from.x + held.frame.micrometers(right * units_per_pixel))
  y = snapped(held.from.y + held.frame.micrometers(up * units_per_pixel))
  @drag = Drag { ..held, to: Point { x, y } }
}

pub fn drop(event: PointerEvent) {
  if @drag?.pointer != event.id { return }
  if @preview is some(draft) { steps.continue_from(draft) }
  @drag = none
}

pub fn cancel() { @drag = none }

// A part that's removed while it's held never reports its release.
task forget_removed_part {
  run while @drag is some(held) and studio.chosen.part(held.tag) is none

  @drag = none
}

// An arrangement isn't held once there's one for another design, as after an Undo.
task follow_design {
  restart on studio.proposal.design

  if edit @drag is some(held) { held.proposal = studio.proposal }
}

fn snapped(coordinate: Int) -> Coordinate {
  (coordinate + grid / 2).round_down(grid).clamp(-max_coordinate, max_coordinate)
}
