import json
import ./changes { design_of }
import ./geometry { Point }

// A suction line `x` from the axis, which needs a tube of 2.6 mm and twice that.
fn suction_at(x: Int, diameter: Length) -> Proposal {
  Proposal { design: design_of([:suction]), centers: [Point { x, y: 0 }], diameter }
}

test "a tip gives way to a thinner answer, but not to a tie, a wider one or a miss" {
  var concept = Concept { ..Concept(:empty), design: design_of([:suction]) }
  concept.receive(suction_at(100, 2800))
  concept.receive(each(suction_at(-100, 2800), suction_at(200, 3000), suction_at(0, 2590)))
  expect concept.proposal == suction_at(100, 2800)
  concept.receive(suction_at(0, 2600))
  expect concept.verdict() == :fits(2600)
}

test "a miss reads no fit found only if it's the search's answer for the chosen design" {
  var concept = Concept { ..Concept(:empty), design: design_of([:suction]) }
  concept.receive(suction_at(0, 2590))
  expect concept.verdict() == :no_fit_found
  expect Concept { ..concept, is_draft: true }.verdict() == :searching
  expect Concept { ..concept, design: design_of([:water]) }.verdict() == :searching
}

test "a saved layout is refused if it has a part twice, or a part with no place" {
  centers = [Point { x: 0, y: 0 }, Point { x: 3000, y: 0 }]
  proposal = Proposal { design: design_of([:suction, :suction]), centers, diameter: 8600 }
  saved = json.encode(proposal)
  expect json.try_decode<Proposal>(saved) == proposal
  expect json.try_decode<Proposal>(saved.replace("S2", "S1")) is none
  expect json.try_decode<Proposal>(saved.replace(`{"x":0,"y":0},`, "")) is none
}
