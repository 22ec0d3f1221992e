import random
import ./changes { changed, design_of }

fn energy_at(springs: Springs, state: [F64]) -> F64 {
  var unused = List.filled(state.size, 0.0)
  springs.energy(state, 0.1, edit unused)
}

test "the gradient is the slope of the energy, for every kind of spring" {
  design = design_of([:camera_4k, :jet_slim, :led, :fiber_slim, :channel_28, :up_down])
  springs = Springs(design)
  var rng = random.new(each(0..20))
  state = List.filled_by(2 * design.parts.size, _ => 6.0 * rng.float() - 3.0) + [3.0]

  var gradient = List.filled(state.size, 0.0)
  energy = springs.energy(state, 0.1, edit gradient)
  for i, slope in gradient {
    var nudged = copy state
    nudged[i] += 1e-7
    expect ((energy_at(springs, nudged) - energy) / 1e-7 - slope).abs() < 0.001
  }
}

test "nothing pulls on a pinned part" {
  design = changed(design_of([:led, :suction]), :pin("L1", geometry.Point { x: 0, y: 0 }))
  var gradient = List.filled(5, 0.0)
  _ = Springs(design).energy([0.0, 0.0, 0.7, 0.6, 9.0], 0.0, edit gradient)
  expect gradient[0] == 0.0 and gradient[1] == 0.0
  expect gradient[2] < 0.0 and gradient[3] < 0.0
}
