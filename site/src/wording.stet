// The words for things that several views show.
import ./catalog { Model }
import ./units { millimeters }

// A model's outside size in millimeters, such as "Ø 1.4" or "1.2 × 0.8".
pub fn size_of(model: Model) -> Text {
  width = millimeters(model.width).to_fixed(1)
  if model.is_round() { "Ø {width}" } else { "{width} × {millimeters(model.height).to_fixed(1)}" }
}

expect size_of(:channel_28) == "Ø 3.0" and size_of(:led) == "1.2 × 0.8"
