// The search for a small tip. It relaxes the springs, shakes the parts and relaxes them again, and
// keeps whatever is tighter. It only proposes: layout.stet decides what's accepted.
import random { Rng }
import ./design { Design }
import ./geometry { Length, Point, max_coordinate }
import ./layout { Proposal }
import ./springs { Springs, relaxed }
import ./units { millimeters }

// How many arrangements a search tries.
pub const usual_tries = 240
pub const second_tries = 4 * usual_tries
pub const long_tries = 4000

// Diameters are rounded up to a hundredth of a millimeter.
const diameter_step = 10

// After this many shakes, the search starts again from parts that are scattered at random.
const tries_per_start = 40

// How many parts a failed search tries to put the blame on.
const max_suspects = 6

// Under this pressure the parts overlap a little, so they slide past each other and settle quickly.
const rough_pressure = 0.05
const rough_steps = 80

// `diameter` is none for a near miss, and `energy` is what a rough state has to beat.
type Best { proposal: Proposal, energy: F64, diameter: Length? }

// Returns the smallest accepted proposal that it finds, or failing that the nearest miss. It starts
// with the parts where they are in `previous`, and prefers that arrangement if it's as good as any.
// The same arguments always give the same answer.
pub fn search(
  design: Design,
  previous: Proposal,
  tries: Int = usual_tries,
  seed: Int = 0,
) -> Proposal {
  claim result.design == design

  // The page shows hundredths, so any other diameter would read thinner than it is.
  claim result.diameter % 10 == 0

  found = explore(design, previous, tries, seed)
  if found.accepted_diameter() is not none { return found }
  simpler_miss(found, tries / 4) else found
}

// Springs share their strain, so one bad pin can leave a dozen rules a little broken. This looks
// for a miss that breaks only one part's rules, which tells the planner where the trouble is.
fn simpler_miss(miss: Proposal, tries: Int) -> Proposal? {
  broken = miss.design.rules.filter(rule => not miss.keeps(rule))
  var suspects = miss.design.parts.filter(part => broken.any(rule => rule.tags().has(part.tag)))
  suspects.sort_by(part => part.pin is none)
  suspects.truncate(max_suspects)
  for suspect in suspects {
    var eased = copy miss.design
    eased.rules.retain(rule => not (broken.has(rule) and rule.tags().has(suspect.tag)))
    found = explore(eased, miss, tries, 0)
    if found.accepted_diameter() is not none { return Proposal { ..found, design: miss.design } }
  }

  none
}

fn explore(design: Design, previous: Proposal, tries: Int, seed: Int) -> Proposal {
  claim result.design == design and result.diameter % diameter_step == 0

  var rng = random.new(seed)
  springs = Springs(design)
  var state = starting_state(design, previous, edit rng)
  unmoved = proposal_of(design, state)
  if design.parts.is_empty() { return unmoved }

  var best = Best {
    proposal: unmoved,
    energy: F64.infinity(),
    diameter: unmoved.accepted_diameter(),
  }

  var energy = F64.infinity()
  for attempt in 0..tries {
    var trial = copy state
    if attempt % tries_per_start != 0 {
      shake(edit trial, design, edit rng)
    } else if attempt > 0 {
      trial = starting_state(design, Proposal.blank(), edit rng)
      energy = F64.infinity()
    }

    rough = relaxed(trial, springs, rough_pressure, rough_steps)
    if rough.energy < energy - 1e-5 {
      (state, energy) = (rough.state, rough.energy)
      if best.may_lose_to(energy) or (tries > usual_tries and best.is_much_wider_than(state)) {
        best.consider(proposal_of(design, polished(copy state, springs)), energy)
      }
    }
  }

  best.proposal
}

// Polishing is slow, so it's skipped for a rough state that's clearly wider than an accepted one.
fn Best.may_lose_to(self, energy: F64) -> Bool {
  extra_radius = (energy - @energy) / rough_pressure
  @diameter is none or extra_radius < 0.01
}

// Energy can mislead, since a rough state may bend an angle that then takes a far wider tube to
// straighten. So a search that has the time also goes by the radius.
fn Best.is_much_wider_than(self, state: [F64]) -> Bool {
  millimeters(@proposal.inner_radius()) > state[state.size - 1] + 0.3
}

fn Best.consider(edit self, take proposal: Proposal, energy: F64) {
  diameter = proposal.accepted_diameter()
  is_better = match (diameter, @diameter) {
    (some(found), some(smallest)) => found < smallest
    (some(_), none) => true
    (none, some(_)) => false
    (none, none) => energy < @energy
  }

  if is_better {
    self = Best { proposal, energy, diameter }
  } else if diameter is not none {
    @energy = min(@energy, energy)
  }
}

// Eases the pressure off, until the overlaps are far less than a micrometer.
fn polished(take state: List<F64>, springs: Springs) -> List<F64> {
  for pressure in [0.005, 0.0005, 0.00005] { state = relaxed(state, springs, pressure, 300).state }

  state
}

// Each part is at its pin, or else where it was, or else anywhere.
fn starting_state(design: Design, previous: Proposal, edit rng: Rng) -> List<F64> {
  radius = likely_radius(design)
  var state = List<F64>()
  for part in design.parts {
    known = if part.pin is none { previous.outline_of(part.tag)?.center } else { part.pin }
    (x, y) = known.map(at => (millimeters(at.x), millimeters(at.y))) else anywhere(radius, edit rng)
    state.extend([x, y])
  }

  state + [radius]
}

// The radius of a tube that the parts and their walls would nearly fill.
fn likely_radius(design: Design) -> F64 {
  wall = design.limits.wall
  area = design.parts.sum(part => (part.model.width() + wall) * (part.model.height() + wall))
  0.56 * millimeters(area.isqrt())
}

fn anywhere(radius: F64, edit rng: Rng) -> (F64, F64) {
  angle = (360.0 * rng.float()).to_radians()
  distance = radius * rng.float().sqrt()
  (distance * angle.cos(), distance * angle.sin())
}

// Swaps two loose parts, drops one somewhere else, or turns them all about the axis.
fn shake(edit state: List<F64>, design: Design, edit rng: Rng) {
  loose = List.filled_by(design.parts.size, i => i).filter(i => design.parts[i].pin is none)
  (some(a), some(b)) = (rng.choice(loose), rng.choice(loose)) else return

  if rng.chance(0.15) {
    angle = (360.0 * rng.float()).to_radians()
    for i in loose {
      (x, y) = (state[2 * i], state[2 * i + 1])
      state[2 * i] = x * angle.cos() - y * angle.sin()
      state[2 * i + 1] = x * angle.sin() + y * angle.cos()
    }
  } else if design.parts[a].model != design.parts[b].model and rng.chance(0.5) {
    state.swap(2 * a, 2 * b)
    state.swap(2 * a + 1, 2 * b + 1)
  } else {
    (state[2 * a], state[2 * a + 1]) = anywhere(likely_radius(design), edit rng)
  }
}

// Rounds a state to micrometers, and puts the smallest tube round it.
fn proposal_of(design: Design, state: [F64]) -> Proposal {
  centers = List.filled_by(design.parts.size, i => Point {
    x: micrometers(state[2 * i]),
    y: micrometers(state[2 * i + 1]),
  })

  bare = Proposal { design, centers, diameter: 0 }
  reach = List.filled_by(centers.size, i => bare.outline(i).reach()).max() else 0
  Proposal { ..bare, diameter: (2 * (reach + design.limits.outer_wall)).round_up(diameter_step) }
}

fn micrometers(length: F64) -> Int {
  (length * 1000.0).round().to_int_clamped(-max_coordinate, max_coordinate)
}
