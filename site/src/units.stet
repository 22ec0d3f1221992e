// Lengths are kept in micrometers, and shown in millimeters.

pub fn millimeters(micrometers: Int) -> F64 { F64(micrometers) / 1000.0 }

// To a hundredth. It rounds down, so that a wall is never shown thicker than it is.
pub fn mm(micrometers: Int) -> Text { millimeters(micrometers.round_down(10)).to_fixed(2) }

expect mm(6650) == "6.65" and mm(199) == "0.19" and mm(0) == "0.00"
