// Starting points, each with a diameter to aim for.
import ./catalog { Model }
import ./changes { design_of }
import ./design { Design }

pub table Preset | title: Str                | target: Int {
  gastroscope    | "Routine gastroscope"     | 7000
  transnasal     | "Transnasal gastroscope"  | 5400
  bronchoscope   | "Slim bronchoscope"       | 4000
  colonoscope    | "Magnifying colonoscope"  | 9000
  two_channel    | "Two-channel therapeutic" | 9500
  empty          | "Empty tube"              | 6000
}

table models_of(preset: Preset) -> List<Model> {
  :gastroscope  => [:camera_hd, :fiber_bright, :fiber_bright, :jet_dual, :channel_28, :up_down, :left_right]
  :transnasal   => [:camera_nano, :fiber_slim, :fiber_slim, :jet_slim, :channel_20, :up_down, :left_right]
  :bronchoscope => [:camera_nano, :fiber_slim, :channel_12, :up_down]
  :colonoscope  => [:camera_zoom, :fiber_bright, :fiber_bright, :jet_dual, :channel_37, :water, :up_down, :left_right]
  :two_channel  => [:camera_4k, :led, :led, :jet_dual, :channel_37, :channel_28, :water, :up_down, :left_right]
  :empty        => []
}

pub fn Preset.design(self) -> Design { design_of(models_of(self)) }
