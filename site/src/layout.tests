import ./changes { design_of }
import ./design { Limits }
import ./helpers { own }

// A 2 mm square camera, a 3 mm channel, a 0.7 mm jet and a 0.6 mm wire, in an 8 mm tube. The camera
// and the channel are exactly a wall apart, and the wire touches the outer wall.
fn sample() -> Proposal {
  var design = Design()
  design.add_part("C1", :camera_hd)
  design.add_part("T1", :channel_28)
  design.add_part("J1", :jet_slim)
  design.add_part("WU", :up_down)
  design.set_pin("C1", Point { x: 0, y: 1100 })
  design.rules = [:neighbors("J1", "C1"), :opposite("C1", "T1"), :at_rim("WU", :top)]
  design.limits = Limits { slack: 150 }

  centers = [(0, 1100), (0, -1600), (1600, 1100), (0, 3300)].map(((x, y)) => Point { x, y })
  Proposal { design, centers, diameter: 8000 }
}

fn faults_with(tag: Str, x: Int, y: Int) -> List<Fault> {
  var proposal = sample()
  index = proposal.design.index_of(tag) else panic("the sample has no such part")
  proposal.centers[index] = Point { x, y }
  expect (accept(proposal) is none) == not proposal.faults().is_empty()
  proposal.faults()
}

test "a proposal that only just keeps its walls is accepted" {
  expect accept(sample())?.diameter() == 8000
}

test "a wall that's a micrometer too thin is refused" {
  expect faults_with("T1", 0, -1599) == [:thin_wall("C1", "T1")]
  expect faults_with("WU", 0, 3301) == [:thin_outer_wall("WU")]
}

test "own parts with sharp corners keep the wall, even if they cross with no corner inside" {
  design = design_of([
    own(:camera, "Flat", :rectangle(4010, 310, 0)),
    own(:camera, "Tall", :rectangle(310, 4010, 0)),
  ])

  (x, y, is_sound) =
    each((0, 0, false), (2359, 0, false), (2360, 0, true), (2280, 2319, false), (2280, 2320, true))

  centers = [Point { x: 0, y: 0 }, Point { x, y }]
  expect (accept(Proposal { design, centers, diameter: 20_000 }) is not none) == is_sound
}

test "a pinned part may not move by a micrometer" {
  expect faults_with("C1", 1, 1100) == [:off_pin("C1")]
}

test "neighbors may be a wall and the slack apart, and no more" {
  expect faults_with("J1", 1700, 1100) == []
  expect faults_with("J1", 1701, 1100) == [:broken(:neighbors("J1", "C1"))]
}

test "a part that's 6° from opposite is refused" {
  expect faults_with("T1", 140, -2000) == []
  expect faults_with("T1", 210, -2000) == [:broken(:opposite("C1", "T1"))]
}

test "a part at the rim has to be near it, on the side that's named" {
  expect faults_with("WU", 0, 3150) == []
  (x, y) = each((0, 3149), (-3300, 0), (400, 3250))
  expect faults_with("WU", x, y) == [:broken(:at_rim("WU", :top))]
}

test "a rule about a missing part is broken" {
  expect not sample()
    .keeps(each(Rule.neighbors("J9", "C1"), Rule.opposite("C1", "T9"), Rule.at_rim("W9", :top)))
}
