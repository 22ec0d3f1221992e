// The part that's selected.
import ./design { Design }
import ./studio

var tag: Text? = none

pub live part = if @tag is some(tag) { studio.chosen.part(tag) } else { none }

pub fn select(tag: Text?) { @tag = tag }

// A freed tag is used again, and the next part to have it shouldn't arrive selected.
pub fn drop_unless_in(design: Design) {
  if @tag is some(tag) and design.part(tag) is none { @tag = none }
}
