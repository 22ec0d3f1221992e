import json
import ./changes { design_of }
import ./geometry { Point }
import ./helpers { concept_of, suction_at }

// Its tube is 0.01 mm too thin, so the judge refuses it.
fn near_miss() -> Proposal { Proposal { ..suction_at(0), diameter: 2590 } }

test "a tip gives way to a thinner answer, but not to a tie, a wider one or a miss" {
  var concept = Concept { ..Concept(:empty), design: design_of([:suction]) }
  concept.receive(suction_at(100))
  concept.receive(each(suction_at(-100), suction_at(200), near_miss()))
  expect concept.proposal == suction_at(100)
  concept.receive(suction_at(0))
  expect concept.verdict() == :fits(2600)
}

test "another arrangement of a tip is a planner's work, but a thinner or wider one isn't" {
  earlier = concept_of(suction_at(100))
  expect concept_of(suction_at(-100)).has_work_since(earlier)
  expect not concept_of(suction_at(each(0, 100, 200))).has_work_since(earlier)
}

test "a miss reads no fit found only if it's the search's answer for the chosen design" {
  var concept = Concept { ..Concept(:empty), design: design_of([:suction]) }
  concept.receive(near_miss())
  expect concept.verdict() == :no_fit_found
  expect Concept { ..concept, is_draft: true }.verdict() == :searching
  expect Concept { ..concept, design: design_of([:water]) }.verdict() == :searching
}

test "a saved layout is refused if it has a part twice, or a part with no place" {
  centers = [Point { x: 0, y: 0 }, Point { x: 3000, y: 0 }]
  proposal = Proposal { design: design_of([:suction, :suction]), centers, diameter: 8600 }
  saved = json.encode(proposal)
  expect json.try_decode<Proposal>(saved) == proposal
  expect json.try_decode<Proposal>(saved.replace("S2", "S1")) is none
  expect json.try_decode<Proposal>(saved.replace(`{"x":0,"y":0},`, "")) is none
}
