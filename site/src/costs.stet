// What each feature costs in diameter, counted in the order that they were added.
import ./design { Feature }
import ./finds { Finds }
import ./layout { Layout, accept }
import ./ranking { should_replace }
import ./search { search }

// `diameter` is that of a tip with this feature and the earlier ones, and `cost` is how much of
// that came with this one.
pub data Step { feature: Feature, diameter: Int, cost: Int }

// `base` is the diameter of the empty tube.
pub data Costs { base: Int, steps: List<Step> }

// It works backward from the whole tip, taking out one feature at a time.
pub fn costs_of(layout: Layout, known: Finds) -> Costs {
  claim result.base + result.steps.sum(step => step.cost) == layout.diameter()
  claim every step in result.steps { step.cost >= 0 }

  // Each feature has one step, which starts where the one before it ended.
  claim result.steps.map(step => step.feature) == layout.proposal.design.features()
  claim every index, step in result.steps {
    step.diameter - step.cost
      == if index == 0 { result.base } else { result.steps[index - 1].diameter }
  }

  claim (result.steps.last()?.diameter else result.base) == layout.diameter()

  var rest = copy layout
  var steps = List<Step>()
  for feature in reverse layout.proposal.design.features() {
    diameter: Int = rest.diameter()
    rest = closed_up(rest.without(feature.tags[0]), known)
    steps.insert(0, Step { feature, diameter, cost: diameter - rest.diameter() })
  }

  Costs { base: rest.diameter(), steps }
}

// The parts already fit this tube, so it stands if the search does worse. The search wins a tie.
fn closed_up(roomy: Layout, known: Finds) -> Layout {
  claim result.proposal.design == roomy.proposal.design and result.diameter() <= roomy.diameter()

  found = accept(known.best_of(search(roomy.proposal.design, roomy.proposal))) else return roomy
  if should_replace(roomy.diameter(), found.diameter(), :tie_to_offered) { found } else { roomy }
}
