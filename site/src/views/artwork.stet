// How each model looks from the front, drawn round the origin. The colors are attributes and not
// styles, so that a drawing looks the same once it has been downloaded.
import ../catalog { Model }
import ./frame { Frame }

const ink = "#101a24"

pub view Artwork(model: Model, frame: Frame) {
  (width, height) = (frame.length(model.width()), frame.length(model.height()))
  radius = min(width, height) / 2.0

  <rect
    class="outline"
    x={-width / 2.0}
    y={-height / 2.0}
    width={width}
    height={height}
    rx={frame.length(model.corner())}
    fill={model.family().color}
  />
  match model.family() {
    :camera => <Lens radius={radius * 0.86}/>
    :channel | :service => <Bore radius={radius - frame.length(model.liner())}/>
    :light => <Lamp
      width={width - radius * 0.4}
      height={height - radius * 0.4}
      corner={frame.length(model.corner())}
    />
    :jet => <Nozzle radius={radius}/>
    :steering => <Cable radius={radius}/>
  }
}

view Lens(radius: F64) {
  <circle r={radius} fill={ink}/>
  <circle r={radius * 0.86} fill="#1d2560" stroke="#4653b8" stroke-width={radius * 0.03}/>
  <circle r={radius * 0.6} fill="#141a45" stroke="#39449c" stroke-width={radius * 0.03}/>
  <circle r={radius * 0.34} fill="#070a1e"/>
  <circle cx={-radius * 0.4} cy={-radius * 0.42} r={radius * 0.14} fill="white" opacity="0.75"/>
  <circle cx={radius * 0.42} cy={radius * 0.44} r={radius * 0.06} fill="white" opacity="0.35"/>
}

view Bore(radius: F64) {
  <circle r={radius} fill="#1b2b36"/>
  <circle cx={radius * 0.06} cy={radius * 0.08} r={radius * 0.88} fill="#111d26"/>
  <circle cx={radius * 0.11} cy={radius * 0.15} r={radius * 0.74} fill="#080f15"/>
}

view Lamp(width: F64, height: F64, corner: F64) {
  <rect
    x={-width / 2.0}
    y={-height / 2.0}
    width={width}
    height={height}
    rx={corner}
    fill="#ffeeb0"
  />
  <circle r={min(width, height) * 0.36} fill="#fffcee"/>
}

view Nozzle(radius: F64) {
  <circle r={radius * 0.78} fill="#c9ebfd"/>
  <circle
    r={radius * 0.62}
    fill="none"
    stroke="#1f7fb5"
    stroke-width={radius * 0.09}
    stroke-dasharray="{radius * 0.2} {radius * 0.1246}"
  />
}

// Seven strands in a sleeve.
view Cable(radius: F64) {
  <circle r={radius * 0.8} fill="#c9b2a8"/>
  <circle r={radius * 0.25} fill="#fbf1ec"/>
  for strand in 0..6 {
    <circle cx={radius * 0.52} r={radius * 0.25} fill="#fbf1ec" transform="rotate({strand * 60})"/>
  }
}

// The tag that's written on a part.
pub view Tag(tag: Str, model: Model, frame: Frame) {
  <text
    class="tag"
    text-anchor="middle"
    dy="0.35em"
    font-weight="700"
    font-size={min(frame.length(model.shorter_side()) * 0.36, 17.0)}
    fill={if model.family() is :camera | :channel | :service { "white" } else { ink }}
  >
    {tag}
  </text>
}

// A model by itself, for a list. Larger parts look larger, though not to scale.
pub view Thumbnail(model: Model) {
  longest = F64(max(model.width(), model.height()))

  <svg class="thumbnail" viewBox="-50 -50 100 100" aria-hidden="true">
    <Artwork model={model} frame={Frame { scale: 100.0 / max(0.8 * longest + 900.0, longest) }}/>
  </svg>
}
