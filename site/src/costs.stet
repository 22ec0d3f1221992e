// What each feature costs in diameter, counted in the order that they were added.
import ./changes { changed }
import ./design { Feature }
import ./layout { Layout }
import ./search { search }

// `diameter` is that of a tip with this feature and the earlier ones, and `cost` is how much of
// that came with this one.
pub data Step { feature: Feature, diameter: Int, cost: Int }

// `base` is the diameter of the empty tube.
pub data Costs { base: Int, steps: List<Step> }

// It works backward from the whole tip, taking out one feature at a time. Each search then starts
// from a layout that already fits, so bad luck in one can't make a cost negative.
pub fn costs_of(layout: Layout) -> Costs {
  claim result.base + result.steps.sum(step => step.cost) == layout.diameter()

  var rest = copy layout.proposal
  var diameter: Int = layout.diameter()
  var steps = List<Step>()
  for feature in reverse layout.proposal.design.features() {
    rest = search(changed(rest.design, :remove(feature.tags[0])), rest)
    without = rest.accepted_diameter() else panic("taking a feature out broke a rule")
    steps.insert(0, Step { feature, diameter, cost: diameter - without })
    diameter = without
  }

  Costs { base: diameter, steps }
}
