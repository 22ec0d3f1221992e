import ./changes { design_of }
import ./design { Design }
import ./layout { Proposal, accept }
import ./presets { Preset }

fn costs_for(design: Design) -> Costs {
  costs_of(accept(search(design, Proposal.blank())) else panic("no fit was found"))
}

test "a small part is free if it comes after the large ones, but not if it comes first" {
  late = costs_for(design_of([:channel_28, :suction, :fiber_slim]))
  expect late.base == 800 and late.steps.map(step => step.cost) == [3000, 2010, 0]
  early = costs_for(design_of([:fiber_slim, :channel_28, :suction]))
  expect early.steps.map(step => step.diameter) == [1500, 4710, 5810]
}

test "each feature of a preset has one cost, which isn't negative" {
  design = Preset.all[each(0..Preset.all.size)].design()
  costs = costs_for(design)
  expect costs.steps.flat_map(step => step.feature.tags) == design.parts.map(part => part.tag)
  expect costs.base == 800 and costs.steps.all(step => step.cost >= 0)
}
