// Lengths are kept in micrometers, and shown in millimeters.

pub fn millimeters(micrometers: Int) -> F64 { F64(micrometers) / 1000.0 }

// To a hundredth. It rounds down, so that a wall is never shown thicker than it is.
pub fn mm(micrometers: Int) -> Text { millimeters(micrometers.round_down(10)).to_fixed(2) }

expect mm(6650) == "6.65" and mm(199) == "0.19" and mm(0) == "0.00"

// A difference, with its sign.
pub fn signed_mm(micrometers: Int) -> Text {
  if micrometers < 0 { "−{mm(-micrometers)}" } else { "+{mm(micrometers)}" }
}

expect signed_mm(-310) == "−0.31" and signed_mm(2010) == "+2.01"
