// The words for things that several views show.
import ./catalog { Model }
import ./changes { Objection }
import ./design { Rule }
import ./units { millimeters }

// A model's outside size in millimeters, such as "Ø 1.4" or "1.2 × 0.8".
pub fn size_of(model: Model) -> Text {
  width = millimeters(model.width).to_fixed(1)
  if model.is_round() { "Ø {width}" } else { "{width} × {millimeters(model.height).to_fixed(1)}" }
}

expect size_of(:channel_28) == "Ø 3.0" and size_of(:led) == "1.2 × 0.8"

pub fn rule_text(rule: Rule) -> Text {
  match rule {
    :neighbors(a, b) => "{a} next to {b}"
    :opposite(a, b) => "{a} opposite {b}"
    :at_rim(tag, side) => "{tag} at the {side.name} rim"
  }
}

pub table objection_text(objection: Objection) -> Str {
  :missing_part => "Choose the parts that the rule is about."
  :same_part    => "Choose two different parts."
  :repeated     => "That rule is already in the list."
}
