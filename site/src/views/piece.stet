// A part on the stage, which can be selected, pinned and moved.
import ../catalog { Model }
import ../geometry { Coordinate, Point }
import ../layout { Placed }
import ../selection
import ../steps
import ../studio
import ./artwork { Artwork, Tag }
import ./dragging
import ./frame { Frame }
import ./pin_button { offer_for, take_offer }

// How far an arrow key moves a part, in micrometers.
const key_step = 100

pub view Piece(placed: Placed, frame: Frame, is_at_fault: Bool) {
  (x, y) = frame.place(placed.center)
  part = placed.part

  // The stage handles a drag's moves. But Stet only has the pointer stay with a part, even outside
  // the stage, if the part has an on.pointermove of its own, so it has an empty one.
  <g
    class="piece"
    class.at-fault={is_at_fault}
    transform="translate({x} {y})"
    role="button"
    tabindex="0"
    aria-label="{part.tag} {part.model.title()}"
    aria-pressed={selection.part?.tag == part.tag}
    on.focus={selection.select(part.tag)}
    on.click={selection.select(part.tag)}
    on.pointerdown={dragging.grab(placed, frame, event)}
    on.pointermove={}
    on.keydown={press(part.tag, event)}
  >
    <Halo model={part.model} frame={frame}/>
    <Artwork model={part.model} frame={frame}/>
    <Tag tag={part.tag} model={part.model} frame={frame}/>
    if part.pin is not none {
      <Pin offset={frame.length(part.model.shorter_side()) * 0.3}/>
    }
  </g>
}

view Halo(model: Model, frame: Frame) {
  (width, height) = (frame.length(model.width()) + 8.0, frame.length(model.height()) + 8.0)

  <rect
    class="halo"
    x={-width / 2.0}
    y={-height / 2.0}
    width={width}
    height={height}
    rx={frame.length(model.corner()) + 4.0}
  />
}

view Pin(offset: F64) {
  <g class="pin" transform="translate({offset} {-offset})">
    <path d="M 0 0 L 9 -13"/>
    <circle cx="10" cy="-15" r="6.5"/>
  </g>
}

fn press(tag: Str, event: KeyEvent) {
  part = studio.chosen.part(tag) else return
  if event.ctrl or event.meta or event.alt { return }
  match event.key {
    "ArrowLeft" => nudge(tag, -key_step, 0)
    "ArrowRight" => nudge(tag, key_step, 0)
    "ArrowUp" => nudge(tag, 0, key_step)
    "ArrowDown" => nudge(tag, 0, -key_step)
    "Enter" => take_offer(offer_for(part), tag)
    // Tab can't get there, since it selects each later part on the way.
    " " => Window.focus("inspector")
    "Delete" | "Backspace" => steps.apply(:remove(tag))
    else => return
  }

  event.prevent_default()
}

fn nudge(tag: Str, right: Int, up: Int) {
  from = studio.place_of(tag) else return
  x = Coordinate.of(from.x + right) else return
  y = Coordinate.of(from.y + up) else return
  steps.apply(:pin(tag, Point { x, y }))
}
