// The parts that a planner can choose from. The built-in ones are invented.
import codec
import json { Json }
import unicode
import ./geometry { Length, Shape }

pub table Family | title: Str       | letter: Str | color: Literal {
  camera         | "Cameras"        | "C"         | "#7c8cf8"
  channel        | "Tool channels"  | "T"         | "#2fbf9b"
  light          | "Lights"         | "L"         | "#f5c144"
  jet            | "Rinsing jets"   | "J"         | "#4db8f0"
  service        | "Other channels" | "S"         | "#c48bea"
  steering       | "Steering wires" | "W"         | "#f29470"
}

// What a planner may give a part of their own.
pub const max_name_length = 24

pub table Dimension | label: Str      | least: Int | most: Int {
  diameter          | "Diameter"      | 300        | 8000
  width             | "Width"         | 300        | 8000
  height            | "Height"        | 300        | 8000
  corner            | "Corner radius" | 0          | 4000
  bore              | "Bore"          | 200        | 7000
  liner             | "Liner"         | 20         | 500
}

pub fn Dimension.allows(self, length: Int) -> Bool {
  @least <= length <= @most and length % 10 == 0
}

pub type Form =
  | round(diameter: Length)
  | rectangle(width: Length, height: Length, corner: Length)
  | tube(bore: Length, liner: Length)

pub fn Form.suits(self, family: Family) -> Bool {
  match self {
    :round(diameter) => family is :camera | :light | :jet and Dimension.diameter.allows(diameter)
    :rectangle(width, height, corner) => family is :camera | :light
      and Dimension.width.allows(width)
      and Dimension.height.allows(height)
      and Dimension.corner.allows(corner)
      and 2 * corner <= min(width, height)
    :tube(bore, liner) => family is :channel | :service
      and Dimension.bore.allows(bore)
      and Dimension.liner.allows(liner)
  }
}

// A letter and its accents are one character, as they are to the planner.
pub type Name = Text where 1 <= unicode.grapheme_count(it) <= max_name_length

// A part that a planner has made. It has no id, so one with another name or size is another part,
// and nothing that's known about the one is taken for the other.
pub data Own { family: Family, name: Name, form: Form } where form.suits(family)

// An own model is held whole, so a design never depends on what's in the catalog.
pub type Model =
  | camera_nano
  | camera_hd
  | camera_4k
  | camera_zoom
  | channel_12
  | channel_20
  | channel_24
  | channel_28
  | channel_32
  | channel_37
  | channel_42
  | fiber_slim
  | fiber_bright
  | led
  | jet_slim
  | jet_dual
  | water
  | suction
  | up_down
  | left_right
  | own(Own)

pub Model is Json

pub const built_in_models: List<Model> = [
  :camera_nano, :camera_hd, :camera_4k, :camera_zoom, :channel_12, :channel_20, :channel_24,
  :channel_28, :channel_32, :channel_37, :channel_42, :fiber_slim, :fiber_bright, :led, :jet_slim,
  :jet_dual, :water, :suction, :up_down, :left_right,
]

claim every model: Model { built_in_models.has(model) == (model is not :own(_)) }

// A model's family, title and note, and then its width, its height and the radius of its corners,
// in micrometers. A channel's size includes its liner, so it's wider than the bore in its name.
table facts_of(model: Model) -> (Family, Str, Str, Length, Length, Length) {
  :camera_nano  => (:camera, "Hitomi Nano", "400p", 1100, 1100, 100)
  :camera_hd    => (:camera, "Hitomi HD", "720p", 2000, 2000, 250)
  :camera_4k    => (:camera, "Hitomi 4K", "2160p", 3400, 2600, 350)
  :camera_zoom  => (:camera, "Hitomi Zoom", "80× optics", 3800, 3800, 1900)
  :channel_12   => (:channel, "1.2 mm channel", "Fine forceps", 1400, 1400, 700)
  :channel_20   => (:channel, "2.0 mm channel", "Biopsy", 2200, 2200, 1100)
  :channel_24   => (:channel, "2.4 mm channel", "Snares", 2600, 2600, 1300)
  :channel_28   => (:channel, "2.8 mm channel", "Clips", 3000, 3000, 1500)
  :channel_32   => (:channel, "3.2 mm channel", "Knives", 3400, 3400, 1700)
  :channel_37   => (:channel, "3.7 mm channel", "Balloons", 3900, 3900, 1950)
  :channel_42   => (:channel, "4.2 mm channel", "Stents", 4400, 4400, 2200)
  :fiber_slim   => (:light, "Hotaru Slim", "Fiber, 6 lm", 700, 700, 350)
  :fiber_bright => (:light, "Hotaru Bright", "Fiber, 24 lm", 1400, 1400, 700)
  :led          => (:light, "Akari LED", "LED, 15 lm", 1200, 800, 100)
  :jet_slim     => (:jet, "Shizuku Slim", "Water", 700, 700, 350)
  :jet_dual     => (:jet, "Shizuku Dual", "Air and water", 1100, 1100, 550)
  :water        => (:service, "Forward water", "Irrigation", 1000, 1000, 500)
  :suction      => (:service, "Suction", "Its own line", 1800, 1800, 900)
  :up_down      => (:steering, "Up/down wires", "A pair", 600, 600, 300)
  :left_right   => (:steering, "Left/right wires", "A pair", 600, 600, 300)
  :own(own)     => own.facts()
}

// An own model's note is the mark that it has wherever it's shown.
fn Own.facts(self) -> (Family, Str, Str, Length, Length, Length) {
  (width, height, corner) = match @form {
    :round(diameter) => (diameter, diameter, diameter / 2)
    :rectangle(across, up, radius) => (across, up, radius)
    :tube(bore, liner) => (bore + 2 * liner, bore + 2 * liner, bore / 2 + liner)
  }

  (@family, @name, "Own", width, height, corner)
}

pub fn Model.family(self) -> Family { facts_of(self).0 }
pub fn Model.title(self) -> Str { facts_of(self).1 }
pub fn Model.note(self) -> Str { facts_of(self).2 }
pub fn Model.width(self) -> Length { facts_of(self).3 }
pub fn Model.height(self) -> Length { facts_of(self).4 }
pub fn Model.corner(self) -> Length { facts_of(self).5 }

// A word that no other model has, for the page's markup.
pub fn Model.id(self) -> Text {
  if self is :own(_) { "own-{codec.hex(json.encode(self))}" } else { @name }
}

const built_in_liner = 100

pub fn Model.shape(self) -> Shape {
  // What's packed is exactly as large as the catalog says.
  claim 2 * (result.half_width + result.radius) == @width()
  claim 2 * (result.half_height + result.radius) == @height()
  claim result.radius == @corner()

  (_, _, _, width, height, corner) = facts_of(self)
  Shape { half_width: width / 2 - corner, half_height: height / 2 - corner, radius: corner }
}

// An own model has the sizes that were typed for it, and those are within the limits.
pub proof fn own_sizes(own: Own) {
  spec model = Model.own(own)
  spec size = (model.width(), model.height(), model.corner())
  claim model.family() == own.family and own.family != :steering and model.title() == own.name
  claim match own.form {
    :round(diameter) => size == (diameter, diameter, diameter / 2) and 300 <= diameter <= 8000
    :rectangle(width, height, corner) => size == (width, height, corner)
      and 300 <= min(width, height)
      and max(width, height) <= 8000
      and 2 * corner <= min(width, height)
    :tube(bore, liner) => model.is_round()
      and model.width() == bore + 2 * liner
      and model.bore() == bore
      and 200 <= bore <= 7000
      and 20 <= liner <= 500
  }
}

pub fn Model.is_round(self) -> Bool { @width() == 2 * @corner() and @height() == @width() }

pub fn Model.shorter_side(self) -> Length { min(@width(), @height()) }

// The thickness of a channel's liner.
pub fn Model.liner(self) -> Int {
  if self is :own(own) and own.form is :tube(_, liner) { liner } else { built_in_liner }
}

// The width of the hole through a channel.
pub fn Model.bore(self) -> Int { @width() - 2 * @liner() }

// An own model has the form that was chosen for it, even if that's a rectangle that looks round.
pub fn Model.form(self) -> Form {
  if self is :own(own) { return own.form }
  if @family() is :channel | :service { return :tube(@bore(), @liner()) }
  if @is_round() { :round(@width()) } else { :rectangle(@width(), @height(), @corner()) }
}

pub fn Family.built_ins(self) -> List<Model> {
  built_in_models.filter(model => model.family() == self)
}

pub const max_own_parts = 12

// The built-in models, and the planner's own in the order that they were made.
pub type Catalog { pub readonly own: List<Own> = [] }
  claim @own.size <= max_own_parts
  // No two models share a name.
  claim every entry in @own { not is_built_in_name(entry.name) }
  claim every later in 0..@own.size {
    every earlier in 0..later { not is_same_name(@own[earlier].name, @own[later].name) }
  }

pub Catalog is Json

// Saved entries are taken on the same terms as new ones.
pub Catalog is StandIn {
  fn stand_in(self) -> List<Own> { copy @own }

  fn from_stand_in(take entries: List<Own>) -> Catalog? {
    var listed = Catalog()
    for entry in entries {
      listed.add(entry) catch _ { return none }
    }

    listed
  }
}

// Why the catalog won't take an entry. One that's being edited is gone if another tab has changed
// it.
pub type Clash = full | name_taken | gone

fn is_same_name(a: Str, b: Str) -> Bool { a == b or unicode.name_key(a) == unicode.name_key(b) }

fn is_built_in_name(name: Str) -> Bool {
  built_in_models.any(model => is_same_name(model.title(), name))
}

pub fn Catalog.new() -> Catalog { Catalog {} }

pub fn Catalog.models(self) -> List<Model> {
  claim every model: Model { result.has(model) == @has(model) }

  built_in_models + @own.map(entry => Model.own(entry))
}

pub fn Catalog.models_in(self, family: Family) -> List<Model> {
  @models().filter(model => model.family() == family)
}

// An own model is listed only if an entry has exactly its family, name and sizes.
pub fn Catalog.has(self, model: Model) -> Bool {
  if model is :own(own) { @own.has(own) } else { true }
}

// What a part of this model may be swapped to, which includes staying as it is.
pub fn Catalog.choices_for(self, model: Model) -> List<Model> {
  claim every other: Model {
    result.has(other) == (other == model or (@has(other) and other.family() == model.family()))
  }

  var choices = @models_in(model.family())
  if not @has(model) { choices.push(model) }

  choices
}

pub fn Catalog.add(edit self, entry: Own) {
  claim succeeds == ((old @own).size < 12 and not (old self).has_name(entry.name))
  claim @own == if succeeds { old @own + [entry] } else { old @own }

  if @own.size >= max_own_parts { fail Clash.full }
  if @has_name(entry.name) { fail Clash.name_taken }
  @own.push(entry)
}

// Puts `after` in the place of `before`, whose name it may keep.
pub fn Catalog.revise(edit self, before: Own, after: Own) {
  require after.family == before.family

  spec is_taken = is_built_in_name(after.name)
    or (old @own).any(entry => entry != before and is_same_name(entry.name, after.name))
  claim succeeds == ((old @own).has(before) and not is_taken)
  claim @own.size == (old @own).size and every index, entry in old @own {
    @own[index] == if succeeds and entry == before { after } else { entry }
  }

  index = @own.find(before) else fail Clash.gone
  var others = copy self
  others.remove(before)
  if others.has_name(after.name) { fail Clash.name_taken }
  prove every other in 0..@own.size {
    other == index or not is_same_name(@own[other].name, before.name)
  }

  @own[index] = after
}

pub fn Catalog.remove(edit self, entry: Own) {
  claim @own == (old @own).filter(other => other != entry)

  @own.retain(other => other != entry)
}

fn Catalog.has_name(self, name: Str) -> Bool {
  is_built_in_name(name) or @own.any(entry => is_same_name(entry.name, name))
}

test "a tool channel is named for its bore" {
  for model in Family.channel.built_ins() {
    expect model.title() == "{(F64(model.bore()) / 1000.0).to_fixed(1)} mm channel"
    expect model.is_round()
  }
}
