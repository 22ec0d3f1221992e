// The parts that a planner can choose from. All of them are invented.
import json { Json }
import ./geometry { Length, Shape }

pub table Family | title: Str       | letter: Str | color: Literal {
  camera         | "Cameras"        | "C"         | "#7c8cf8"
  channel        | "Tool channels"  | "T"         | "#2fbf9b"
  light          | "Lights"         | "L"         | "#f5c144"
  jet            | "Rinsing jets"   | "J"         | "#4db8f0"
  service        | "Other channels" | "S"         | "#c48bea"
  steering       | "Steering wires" | "W"         | "#f29470"
}

// Sizes are in micrometers, and `corner` is the radius of the corners. A channel's size includes
// its liner, so it's wider than the bore in its name.
pub table Model | family: Family | title: Str | note: Str | width: Length | height: Length
    | corner: Length {
  camera_nano  | :camera   | "Hitomi Nano"      | "400p"          | 1100 | 1100 | 100
  camera_hd    | :camera   | "Hitomi HD"        | "720p"          | 2000 | 2000 | 250
  camera_4k    | :camera   | "Hitomi 4K"        | "2160p"         | 3400 | 2600 | 350
  camera_zoom  | :camera   | "Hitomi Zoom"      | "80× optics"    | 3800 | 3800 | 1900
  channel_12   | :channel  | "1.2 mm channel"   | "Fine forceps"  | 1400 | 1400 | 700
  channel_20   | :channel  | "2.0 mm channel"   | "Biopsy"        | 2200 | 2200 | 1100
  channel_24   | :channel  | "2.4 mm channel"   | "Snares"        | 2600 | 2600 | 1300
  channel_28   | :channel  | "2.8 mm channel"   | "Clips"         | 3000 | 3000 | 1500
  channel_32   | :channel  | "3.2 mm channel"   | "Knives"        | 3400 | 3400 | 1700
  channel_37   | :channel  | "3.7 mm channel"   | "Balloons"      | 3900 | 3900 | 1950
  channel_42   | :channel  | "4.2 mm channel"   | "Stents"        | 4400 | 4400 | 2200
  fiber_slim   | :light    | "Hotaru Slim"      | "Fiber, 6 lm"   | 700  | 700  | 350
  fiber_bright | :light    | "Hotaru Bright"    | "Fiber, 24 lm"  | 1400 | 1400 | 700
  led          | :light    | "Akari LED"        | "LED, 15 lm"    | 1200 | 800  | 100
  jet_slim     | :jet      | "Shizuku Slim"     | "Water"         | 700  | 700  | 350
  jet_dual     | :jet      | "Shizuku Dual"     | "Air and water" | 1100 | 1100 | 550
  water        | :service  | "Forward water"    | "Irrigation"    | 1000 | 1000 | 500
  suction      | :service  | "Suction"          | "Its own line"  | 1800 | 1800 | 900
  up_down      | :steering | "Up/down wires"    | "A pair"        | 600  | 600  | 300
  left_right   | :steering | "Left/right wires" | "A pair"        | 600  | 600  | 300
}

pub Model is Json

// The thickness of a channel's liner.
pub const liner = 100

pub fn Model.shape(self) -> Shape {
  // What's packed is exactly as large as the catalog says.
  claim 2 * (result.half_width + result.radius) == @width
  claim 2 * (result.half_height + result.radius) == @height
  claim result.radius == @corner

  Shape { half_width: @width / 2 - @corner, half_height: @height / 2 - @corner, radius: @corner }
}

pub fn Model.is_round(self) -> Bool { @width == 2 * @corner and @height == @width }

// The width of the hole through a channel.
pub fn Model.bore(self) -> Int { @width - 2 * liner }

pub fn Family.models(self) -> List<Model> { Model.all.filter(model => model.family == self) }

test "a tool channel is named for its bore" {
  for model in Family.channel.models() {
    expect model.title == "{(F64(model.bore()) / 1000.0).to_fixed(1)} mm channel"
    expect model.is_round()
  }
}
