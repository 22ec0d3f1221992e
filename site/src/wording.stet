// The words for things that several views show.
import ./catalog { Catalog, Clash, Model, built_in_models, max_own_parts }
import ./changes { Objection }
import ./design { Design, Feature, Part, Rule }
import ./layout { Fault }
import ./units { BadLength, millimeters, mm }

// A model's sizes in millimeters, beginning with its outside.
fn sizes_of(model: Model) -> List<Text> {
  across = figure_for(model, model.width())
  match model.form() {
    :round(_) => ["Ø {across}"]
    :rectangle(_, height, corner) => ["{across} × {figure_for(model, height)}", "R {mm(corner)}"]
    :tube(bore, liner) => {
      var sizes: List<Text> = ["Ø {across}", "bore {figure_for(model, bore)}"]

      // The built-in channels all have the same liner.
      if model is :own(_) { sizes.push("liner {mm(liner)}") }

      sizes
    }
  }
}

// Own models are made to a hundredth, and built-in ones to a tenth.
fn figure_for(model: Model, length: Int) -> Text {
  if model is :own(_) { mm(length) } else { millimeters(length).to_fixed(1) }
}

// What a list of parts gives. The outside is enough for a built-in model, but an own one's other
// sizes are on record nowhere else.
pub fn listed_size(model: Model) -> Text {
  if model is :own(_) { sizes_of(model).join(", ") } else { sizes_of(model)[0] }
}

expect listed_size(:channel_28) == "Ø 3.0" and listed_size(:led) == "1.2 × 0.8"

fn marks_of(model: Model) -> List<Text> {
  if model is :own(_) { [model.note()] } else { [] }
}

// Any mark, and all of the sizes.
pub fn details_of(model: Model) -> Text { (marks_of(model) + sizes_of(model)).join(", ") }

expect details_of(:camera_4k) == "3.4 × 2.6, R 0.35" and details_of(:jet_slim) == "Ø 0.7"

fn title_with(model: Model, marks: [Text]) -> Text {
  if marks.is_empty() { model.title() } else { "{model.title()} ({marks.join(", ")})" }
}

// A part's name on the sheet, such as "Kawa (Own, pinned)".
pub fn part_text(part: Part) -> Text {
  var marks = marks_of(part.model)
  if part.pin is not none { marks.push("pinned") }

  title_with(part.model, marks)
}

// A model's name, with the details of an own one, since another may have the same name.
fn model_text(model: Model) -> Text {
  title_with(model, if model is :own(_) { [details_of(model)] } else { [] })
}

pub const unlisted_text = "Not in the catalog"

// A list has room for a model's details, and a sentence or a label has room only for its name.
pub type Context = in_list | in_sentence

// A model that a part can be swapped to. One that's not in the catalog may have the name of one
// that is, so it's marked in either context.
pub fn choice_text(model: Model, listed: Catalog, context: Context = :in_list) -> Text {
  marks: List<Text> = if listed.has(model) { [] } else { [unlisted_text] }
  match context {
    :in_list => ([model_text(model)] + marks).join(" · ")
    :in_sentence => title_with(model, marks)
  }
}

pub fn feature_text(feature: Feature) -> Text {
  if feature.tags is [tag] { "{tag} {feature.model.title()}" } else { feature.model.title() }
}

// What's in a design, with the built-in models in the catalog's order and then the own ones.
pub fn contents_text(design: Design) -> Text {
  features = design.features()
  var names = List<Text>()
  for model in Set.of(built_in_models + features.map(feature => feature.model)) {
    count = features.count(feature => feature.model == model)
    if count > 0 {
      names.push(if count == 1 { model_text(model) } else { "{count} × {model_text(model)}" })
    }
  }

  (names + ["{mm(design.limits.wall)} mm walls"]).join(", ")
}

pub fn rule_text(rule: Rule) -> Text {
  match rule {
    :neighbors(a, b) => "{a} next to {b}"
    :opposite(a, b) => "{a} opposite {b}"
    :at_rim(tag, side) => "{tag} at the {side.name} rim"
  }
}

pub table objection_text(objection: Objection) -> Str {
  :missing_part => "Choose the parts that the rule is about."
  :same_part    => "Choose two different parts."
  :repeated     => "That rule is already in the list."
}

pub fn bad_length_text(bad: BadLength) -> Text {
  range = "Enter {mm(bad.low)} to {mm(bad.high)} mm"
  if bad.is_number { "{range}." } else { "{range}, with a point and at most two decimals." }
}

pub table clash_text(clash: Clash) -> Text {
  :full       => "The catalog holds up to {max_own_parts} own parts. Delete one to make another."
  :name_taken => "Enter a name that no other part in the catalog has, ignoring case."
  :gone       => "Another tab has changed or deleted this part. Cancel, and look at the catalog again."
}

pub fn fault_text(fault: Fault) -> Text {
  match fault {
    :thin_wall(a, b) => "Minimum wall between {a} and {b}"
    :thin_outer_wall(tag) => "Outer wall at {tag}"
    :off_pin(tag) => "{tag} at its pin"
    :broken(rule) => rule_text(rule)
  }
}

// The notice for a flip whose mirror image has these faults, if it has any.
pub fn unflipped_text(faults: [Fault]) -> Text? {
  if faults.is_empty() { return none }
  missed = faults.map(fault => fault_text(fault)).join(", ")
  "Not flipped, since a flip leaves pins and rules as they are. Release or drop these first: {missed}."
}

pub table SavedWork | words: Str {
  concept           | "the open concept"
  shortlist         | "the shortlist"
  own_parts         | "the own parts"
}

// The notice for saved work that couldn't be read.
pub fn unreadable_text(unread: [SavedWork]) -> Text? {
  last = try unread.last()
  others = unread[..unread.size - 1].map(work => work.words).join(", ")
  subject = if others.is_empty() { last.words } else { "{others} and {last.words}" }
  whose = if unread is [:concept | :shortlist] { "Its" } else { "Their" }
  "T{subject[1..]} couldn't be read. {whose} saved text is still in this browser."
}

expect unreadable_text([]) is none

expect unreadable_text([:shortlist])
  == "The shortlist couldn't be read. Its saved text is still in this browser."

expect unreadable_text([:concept, :shortlist, :own_parts])
  == "The open concept, the shortlist and the own parts couldn't be read. Their saved text is still in this browser."

// What came of a longer search, given the diameters before and after it.
pub fn progress_text(before: Int?, after: Int?) -> Text {
  found = after else return "There's still no fit found."
  earlier = before else return "Found a fit at Ø {mm(found)} mm."
  if found < earlier {
    "Found a tip that's {mm(earlier - found)} mm thinner."
  } else {
    "No thinner tip found this time."
  }
}

expect progress_text(7000, 6950) == "Found a tip that's 0.05 mm thinner."
expect progress_text(none, 6950) == "Found a fit at Ø 6.95 mm."
