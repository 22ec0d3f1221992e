// The words for things that several views show.
import ./catalog { Catalog, Clash, Form, Model, built_in_models, max_own_parts }
import ./changes { Objection }
import ./design { Design, Feature, Rule }
import ./layout { Fault }
import ./units { BadLength, millimeters, mm }

// A model's outside size in millimeters, such as "Ø 1.4" or "1.2 × 0.8". An own model has all of
// its sizes, since they're on record nowhere else.
pub fn size_of(model: Model) -> Text {
  if model is :own(own) { return form_text(own.form) }
  width = millimeters(model.width()).to_fixed(1)
  if model.is_round() { "Ø {width}" } else { "{width} × {millimeters(model.height()).to_fixed(1)}" }
}

expect size_of(:channel_28) == "Ø 3.0" and size_of(:led) == "1.2 × 0.8"

fn form_text(form: Form) -> Text {
  match form {
    :round(diameter) => "Ø {mm(diameter)}"
    :rectangle(width, height, corner) => "{mm(width)} × {mm(height)}, R {mm(corner)}"
    :tube(bore, liner) => "Ø {mm(bore + 2 * liner)}, bore {mm(bore)}, liner {mm(liner)}"
  }
}

// The size, along with a channel's bore or the radius of a module's corners, and an own model's
// mark.
pub fn dimensions_of(model: Model) -> Text {
  size = size_of(model)
  if model is :own(_) { return "Own, {size}" }
  if model.family() is :channel | :service {
    return "{size}, bore {millimeters(model.bore()).to_fixed(1)}"
  }

  if model.is_round() { size } else { "{size}, R {mm(model.corner())}" }
}

expect dimensions_of(:camera_4k) == "3.4 × 2.6, R 0.35" and dimensions_of(:jet_slim) == "Ø 0.7"

// A model's name, with the sizes of an own one, since another may have the same name.
pub fn model_text(model: Model) -> Text {
  if model is :own(_) { "{model.title()} ({dimensions_of(model)})" } else { model.title() }
}

pub const unlisted_text = "Not in the catalog"

// A model that a part can be swapped to.
pub fn choice_text(model: Model, listed: Catalog) -> Text {
  if listed.has(model) { model_text(model) } else { "{model_text(model)} · {unlisted_text}" }
}

pub fn feature_text(feature: Feature) -> Text {
  if feature.tags is [tag] { "{tag} {feature.model.title()}" } else { feature.model.title() }
}

// What's in a design, with the built-in models in the catalog's order and then the own ones.
pub fn contents_text(design: Design) -> Text {
  features = design.features()
  var names = List<Text>()
  for model in Set.of(built_in_models + features.map(feature => feature.model)) {
    count = features.count(feature => feature.model == model)
    if count > 0 {
      names.push(if count == 1 { model_text(model) } else { "{count} × {model_text(model)}" })
    }
  }

  (names + ["{mm(design.limits.wall)} mm walls"]).join(", ")
}

pub fn rule_text(rule: Rule) -> Text {
  match rule {
    :neighbors(a, b) => "{a} next to {b}"
    :opposite(a, b) => "{a} opposite {b}"
    :at_rim(tag, side) => "{tag} at the {side.name} rim"
  }
}

pub table objection_text(objection: Objection) -> Str {
  :missing_part => "Choose the parts that the rule is about."
  :same_part    => "Choose two different parts."
  :repeated     => "That rule is already in the list."
}

pub fn bad_length_text(bad: BadLength) -> Text {
  range = "Enter {mm(bad.low)} to {mm(bad.high)} mm"
  if bad.is_number { "{range}." } else { "{range}, with a point and at most two decimals." }
}

pub table clash_text(clash: Clash) -> Text {
  :full       => "The catalog holds up to {max_own_parts} own parts. Delete one to make another."
  :name_taken => "Enter a name that no other part in the catalog has, ignoring case."
  :gone       => "Another tab has changed or deleted this part. Cancel, and look at the catalog again."
}

pub fn fault_text(fault: Fault) -> Text {
  match fault {
    :thin_wall(a, b) => "Minimum wall between {a} and {b}"
    :thin_outer_wall(tag) => "Outer wall at {tag}"
    :off_pin(tag) => "{tag} at its pin"
    :broken(rule) => rule_text(rule)
  }
}

// The notice for a flip whose mirror image has these faults, if it has any.
pub fn unflipped_text(faults: [Fault]) -> Text? {
  if faults.is_empty() { return none }
  missed = faults.map(fault => fault_text(fault)).join(", ")
  "Not flipped, since a flip leaves pins and rules as they are. Release or drop these first: {missed}."
}

pub table SavedWork | words: Str {
  concept           | "the open concept"
  shortlist         | "the shortlist"
  own_parts         | "the own parts"
}

// The notice for saved work that couldn't be read.
pub fn unreadable_text(unread: [SavedWork]) -> Text? {
  last = try unread.last()
  others = unread[..unread.size - 1].map(work => work.words).join(", ")
  subject = if others.is_empty() { last.words } else { "{others} and {last.words}" }
  whose = if unread is [:concept | :shortlist] { "Its" } else { "Their" }
  "T{subject[1..]} couldn't be read. {whose} saved text is still in this browser."
}

expect unreadable_text([]) is none

expect unreadable_text([:shortlist])
  == "The shortlist couldn't be read. Its saved text is still in this browser."

expect unreadable_text([:concept, :shortlist, :own_parts])
  == "The open concept, the shortlist and the own parts couldn't be read. Their saved text is still in this browser."

// What came of a longer search, given the diameters before and after it.
pub fn progress_text(before: Int?, after: Int?) -> Text {
  found = after else return "There's still no fit found."
  earlier = before else return "Found a fit at Ø {mm(found)} mm."
  if found < earlier {
    "Found a tip that's {mm(earlier - found)} mm thinner."
  } else {
    "No thinner tip found this time."
  }
}

expect progress_text(7000, 6950) == "Found a tip that's 0.05 mm thinner."
expect progress_text(none, 6950) == "Found a fit at Ø 6.95 mm."
