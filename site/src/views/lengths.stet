// The lengths that a planner types, and what has been typed in each one's field. That's kept here,
// and not in the field's view, since the pin button enters it too.
import browser
import ../design { Limits, least_thickness, most_thickness }
import ../geometry { Point, max_coordinate }
import ../selection
import ../steps
import ../studio
import ../typing { Edit, Typing }
import ../units { BadLength, nearest_mm, read_mm }

// X and Y are the selected part's.
pub table Field | label: Str        | low: Int        | high: Int {
  x             | "X"               | -max_coordinate | max_coordinate
  y             | "Y"               | -max_coordinate | max_coordinate
  target        | "Target diameter" | 1000            | 30_000
  wall          | "Minimum wall"    | least_thickness | most_thickness
  outer_wall    | "Outer wall"      | least_thickness | most_thickness
  slack         | "Slack"           | least_thickness | most_thickness
}

pub live place = if selection.part is some(part) { studio.place_of(part.tag) } else { none }

fn length_of(field: Field) -> Int? {
  match field {
    :x => (try @place).x
    :y => (try @place).y
    :target => studio.target
    :wall => studio.chosen.limits.wall
    :outer_wall => studio.chosen.limits.outer_wall
    :slack => studio.chosen.limits.slack
  }
}

fn set_length(field: Field, length: Int) {
  limits = studio.chosen.limits
  match field {
    :x => pin_at(Point { ..(@place else return), x: length })
    :y => pin_at(Point { ..(@place else return), y: length })
    :target => steps.set_target(length)
    :wall => steps.apply(:set_limits(Limits { ..limits, wall: length }))
    :outer_wall => steps.apply(:set_limits(Limits { ..limits, outer_wall: length }))
    :slack => steps.apply(:set_limits(Limits { ..limits, slack: length }))
  }
}

fn pin_at(point: Point) { steps.apply(:pin(selection.part?.tag else return, point)) }

pub data Entry {
  typing: Typing = Typing(),
  refusal: BadLength? = none,
  has_taken_figure: Bool = false,
}

pub var entries = Map.of(Field.all, field => (field, Entry {}))

pub fn text_of(field: Field) -> Text { @entries[field].typing.text else figure_of(field) }

fn figure_of(field: Field) -> Text { nearest_mm(length_of(field) else return "") }

// Takes an edit that has left this text in the field.
pub fn follow(field: Field, how: Edit, text: Str) {
  shown = figure_of(field)
  edit entry = @entries[field]
  entry.typing.follow(how, text, shown)
  if entry.typing.text is none { entry.refusal = none }
}

// Takes whatever has been typed, if it's a length in the field's range. Returns false if it isn't.
pub fn enter(field: Field) -> ignorable Bool {
  finished = replace(edit @entries[field].typing, Typing())
  typed = finished.text else return true
  length = read_mm(typed, decimal_mark(), field.low, field.high) catch bad {
    // Text that isn't a number stays until the field is left, so that it can be mended.
    if not bad.is_number { @entries[field].typing = finished }
    @entries[field].refusal = bad
    return false
  }

  @entries[field] = Entry { has_taken_figure: true }
  set_length(field, length)
  true
}

// Enters whatever has been typed, and goes back to showing the field's own figure.
pub fn leave(field: Field) -> ignorable Bool {
  is_allowed = enter(field)
  drop_typing(field)
  is_allowed
}

pub fn drop_typing(field: Field) { @entries[field].typing = Typing() }

// A field that goes from the screen loses its typing and its refusal. But it's the same field to
// the planner when it's next shown, so it has still taken a figure.
pub fn put_away(field: Field) {
  @entries[field] = Entry { has_taken_figure: @entries[field].has_taken_figure }
}

// That of the browser's language. locale.decimal_mark has the page's, which is always English.
pub fn decimal_mark() -> Str {
  if NumberFormat(navigator.language).format(0.5).has(',') { "," } else { "." }
}
