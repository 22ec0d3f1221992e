import random
import ./catalog { built_in_models }
import ./changes { changed, design_of }
import ./helpers { own }
import ./layout { Fault }
import ./measures { thinnest_wall }
import ./search { search }

fn points(pairs: [(Int, Int)]) -> List<Point> { pairs.map(((x, y)) => Point { x, y }) }

// T1, L1, WU, WD, WL and WR in a 7.4 mm tube. No wire is the mirror image of another.
fn sample() -> Proposal {
  Proposal {
    design: design_of([:channel_20, :led, :up_down, :left_right]),
    centers: points([(900, 1000), (0, -1200), (100, 2900), (0, -2950), (-2850, 50), (2980, -150)]),
    diameter: 7400,
  }
}

test "each part goes to its mirror image, and the wires that change sides trade places" {
  expect sample().faults() == []
  expect flipped(sample(), :left_right).centers
    == points([(-900, 1000), (0, -1200), (-100, 2900), (0, -2950), (-2980, -150), (2850, 50)])
  expect flipped(sample(), :top_bottom).centers
    == points([(900, -1000), (0, 1200), (0, 2950), (100, -2900), (-2850, -50), (2980, 150)])
}

fn faults_after(change: changes.Change, flip: Flip) -> List<Fault> {
  tip = Proposal { ..sample(), design: changed(sample().design, change) }
  expect tip.design != sample().design and tip.faults() == []
  flipped(tip, flip).faults()
}

test "a pin is in the way unless it's on the mirror's line" {
  expect faults_after(:pin("L1", Point { x: 0, y: -1200 }), :left_right) == []
  expect faults_after(:pin("L1", Point { x: 0, y: -1200 }), :top_bottom) == [:off_pin("L1")]

  // This wire is on the line, but has to trade places.
  expect faults_after(:pin("WD", Point { x: 0, y: -2950 }), :left_right) == []
  expect faults_after(:pin("WD", Point { x: 0, y: -2950 }), :top_bottom) == [:off_pin("WD")]
}

test "a rule stays with its tag when wires trade places" {
  expect faults_after(:add_rule(:opposite("L1", "WU")), :left_right) == []
  expect faults_after(:add_rule(:opposite("L1", "WU")), :top_bottom)
    == [:broken(:opposite("L1", "WU"))]
}

test "a tip with no pins and only the rules that its parts bring flips either way, and back" {
  set_time_limit(120s)
  var rng = random.new(each(0..20))
  offered = built_in_models + [own(:camera, "Brick", :rectangle(4010, 2990, 500))]
  models = List.filled_by(1 + rng.below(6), _ => offered[rng.below(offered.size)])
  tip = search(design_of(models + [:left_right, :up_down]), Proposal.blank(), tries: 40)
  expect tip.faults() == []
  for flip in Flip.all {
    image = flipped(tip, flip)
    expect image.accepted_diameter() == tip.diameter and flipped(image, flip) == tip
    expect thinnest_wall(image)?.thickness == thinnest_wall(tip)?.thickness
  }
}
