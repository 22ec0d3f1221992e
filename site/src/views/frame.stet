// A frame scales micrometers to a drawing's units. In a drawing the axis is at the origin, and y
// goes down.
import ../geometry { Point }

// The widest tube in a frame is drawn this wide.
const full_width = 480.0

pub data Frame { scale: F64 }

// The scale changes only at whole millimeters, so that a tube is seen to grow and shrink.
pub fn Frame.around(diameter: Int) -> Frame {
  Frame { scale: full_width / F64(max(diameter, 2000).round_up(1000)) }
}

pub fn Frame.length(self, micrometers: Int) -> F64 { (F64(micrometers) * @scale).round_to(2) }

pub fn Frame.place(self, point: Point) -> (F64, F64) { (@length(point.x), @length(-point.y)) }

pub fn Frame.micrometers(self, length: F64) -> Int { (length / @scale).round().to_int_clamped() }
