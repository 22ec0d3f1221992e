// Further searches that run in the background once a tip fits, to put a price on things.
import worker
import ./catalog { Family, Model }
import ./changes { Change, can_add, changed }
import ./concept { Verdict }
import ./costs { Costs, costs_of }
import ./layout { Layout }
import ./studio

var costed: (Layout, Costs)? = none

// These may be for an earlier layout. Showing them dimmed is calmer than emptying the list.
pub live latest_costs = @costed.map(it => it.1)
pub live are_costs_current = @costed is some((counted, _)) and studio.accepted == counted

task count_costs {
  restart on studio.accepted

  tip = studio.accepted else return
  known = studio.quotes.finds.leading_to(tip.proposal.design)
  counted = await worker.run(() => costs_of(tip, known)) else costs_of(tip, known)
  @costed = (tip, counted)
}

// The tool channel whose other widths are tried. It's the selected one, or else the first.
pub live channel = if studio.selected is some(part) and part.model.family == :channel {
  some(part)
} else {
  studio.chosen.parts_in(:channel).first()
}

// A quote runs the very search that making the change would, so the two always agree.
pub fn quote(change: Change) -> Verdict {
  studio.quotes.quote(studio.accepted else return :searching, change)
}

// The changes are split between two tasks, so that two workers share them.
task quote_alterations {
  restart on studio.accepted, @channel

  if @channel is some(part) {
    // The widest goes first, since the others may do best in its place.
    await quote_each(Family.channel.models().reversed().map(model => Change.swap(part.tag, model)))
  }

  await quote_each(studio.chosen.features().map(feature => Change.remove(feature.tags[0])))
}

// A search with one more feature or a wider channel may beat the tip itself. The chosen parts then
// take the thinnest such tip, and every study starts over. That comes to rest, since the diameter
// falls each time.
task quote_additions {
  restart on studio.accepted

  tip = studio.accepted else return
  if studio.quotes.finds.thinner_than(tip) is none {
    offered = Model.all.filter(model => can_add(studio.chosen, model))
    await quote_each(offered.map(model => Change.add(model)))
  }

  await until studio.quotes.finds.thinner_than(tip) is not none

  // With less in the tube, the rest can often close up further.
  thinner = studio.quotes.finds.thinner_than(tip)?.proposal else return
  closer = await studio.search_in_background(copy thinner.design, copy thinner)
  studio.receive(thinner)
  studio.receive(closer)
}

fn quote_each(take wanted: List<Change>) {
  tip = studio.accepted else return
  for change in wanted {
    if studio.quotes.has_tried(tip, change) { continue }
    altered = changed(tip.proposal.design, change)
    found = if altered == tip.proposal.design {
      tip.proposal
    } else {
      await studio.search_in_background(altered, copy tip.proposal)
    }

    studio.record_quote(tip, change, found)
  }
}
