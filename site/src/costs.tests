import random
import ./catalog { built_in_models }
import ./changes { design_of }
import ./design { Design, Limits, Rule }
import ./geometry { Point }
import ./layout { Proposal }
import ./presets { Preset }

fn costs_for(design: Design) -> Costs {
  costs_of(accept(search(design, Proposal.blank())) else panic("no fit was found"), Finds())
}

test "a small part is free if it comes after the large ones, but not if it comes first" {
  late = costs_for(design_of([:channel_28, :suction, :fiber_slim]))
  expect late.base == 800 and late.steps.map(step => step.cost) == [3000, 2010, 0]
  early = costs_for(design_of([:fiber_slim, :channel_28, :suction]))
  expect early.steps.map(step => step.diameter) == [1500, 4710, 5810]
}

test "each feature of a preset has one cost, which isn't negative" {
  design = Preset.all[each(0..Preset.all.size)].design()
  costs = costs_for(design)
  expect costs.steps.flat_map(step => step.feature.tags) == design.parts.map(part => part.tag)
  expect costs.base == 800 and costs.steps.all(step => step.cost >= 0)
}

// The search rounds a tube up to 0.01 mm, but the judge accepts a saved one that's in between. Its
// search then comes out wider, which can also leave the lower wire too far from the rim.
test "a saved tip that's tighter than the search would make it still has its costs" {
  var design = design_of([:up_down, :fiber_slim])
  centers = [Point { x: 0, y: 3001 }, Point { x: 0, y: each(-3001, -2802) }, Point { x: 0, y: 0 }]
  design.set_pin("WU", centers[0])
  design.set_pin("WD", centers[1])
  tip = accept(Proposal { design, centers, diameter: 7402 }) else panic("the tip was refused")
  expect costs_of(tip, Finds()).steps.map(step => step.cost) == [6602, 0]
}

test "drawn tips with pins, rules and odd walls are costed down to the empty tube" {
  set_time_limit(120s)
  var rng = random.new(each(0..24))
  var design = design_of(
    List.filled_by(2 + rng.below(4), _ => built_in_models[rng.below(built_in_models.size)])
  )
  design.limits = Limits {
    wall: 50 + rng.below(1451),
    outer_wall: 50 + rng.below(1451),
    slack: 50 + rng.below(1451),
  }

  (first, last) = (design.parts[0].tag, design.parts[design.parts.size - 1].tag)
  design.set_pin(last, Point { x: rng.below(3000), y: -rng.below(3000) })
  design.rules.push(
    [Rule.neighbors(first, last), :opposite(first, last), :at_rim(first, :left)][rng.below(3)]
  )
  tip = accept(search(design, Proposal.blank(), tries: 20)) else return

  costs = costs_of(tip, Finds())
  expect costs.base == (2 * design.limits.outer_wall).round_up(10)
  expect costs.steps.flat_map(step => step.feature.tags) == design.parts.map(part => part.tag)
  expect costs.steps.all(
    step => step.diameter >= step.feature.model.width() + 2 * design.limits.outer_wall
  )
}
