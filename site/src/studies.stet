// Further searches that run in the background once a tip fits, to put a price on things.
import worker
import ./catalog { Model }
import ./changes { Change, can_add, changed }
import ./concept { Verdict }
import ./costs { Costs, costs_of }
import ./design { Design }
import ./layout { Layout }
import ./memory
import ./own_parts
import ./search { search, second_tries }
import ./searches
import ./selection
import ./studio

var costed: (Layout, Costs)? = none

// These may be for an earlier layout. Showing them dimmed is calmer than emptying the list, but an
// own part's cost would pass for that of its new size.
pub live latest_costs: Costs? = if @costed is some((counted, figures))
    and studio.chosen.has_own_parts_of(counted.proposal.design) {
  figures
} else {
  none
}

pub live are_costs_current = @costed is some((counted, _)) and studio.accepted == counted

task count_costs {
  restart on studio.accepted

  tip = studio.accepted else return
  known = memory.quotes.finds.leading_to(tip.proposal.design)
  counted = await worker.run(() => costs_of(tip, known)) else costs_of(tip, known)
  @costed = (tip, counted)
}

// The tool channel whose other widths are tried. It's the selected one, or else the first.
pub live channel = if selection.part is some(part) and part.model.family() == :channel {
  some(part)
} else {
  studio.chosen.parts_in(:channel).first()
}

// What it may be swapped to, in order of bore.
pub live widths: List<Model> = if @channel is some(part) {
  own_parts.listed.choices_for(part.model).sorted_by(model => (model.bore(), model.width()))
} else {
  []
}

// The one that's widest outside goes first, since the others may do best in its place.
live swaps: List<Change> = if @channel is some(part) {
  @widths.sorted_by(model => -model.width()).map(model => Change.swap(part.tag, model))
} else {
  []
}

live removals = studio.chosen.features().map(feature => Change.remove(feature.tags[0]))

live additions = own_parts.listed.models()
  .filter(model => can_add(studio.chosen, model))
  .map(model => Change.add(model))

live priced = @additions + @swaps + @removals

pub fn quote(change: Change) -> Verdict {
  memory.quotes.quote(studio.accepted else return :searching, change)
}

// The first round's changes are split between two tasks, so that two workers share them.
task quote_alterations {
  restart on studio.accepted, @channel, @widths

  tip = studio.accepted else return
  if @channel is some(part) { memory.pass_down(tip, part.tag, @widths) }
  await quote_each(@swaps + @removals)
}

// A search with one more feature or a wider channel may beat the tip itself. The additions all get
// their turn before the page moves on, so that it takes the thinnest such tip.
task quote_additions_then_take_thinner_tip {
  restart on studio.accepted, @additions

  tip = studio.accepted else return
  if memory.quotes.finds.thinner_than(tip) is none { await quote_each(@additions) }
  await take_tip_thinner_than(tip)
}

// Waits until any study has found one. Every study then starts over, which comes to rest, since the
// diameter falls each time.
fn take_tip_thinner_than(take tip: Layout) {
  await until memory.quotes.finds.thinner_than(tip) is not none

  // With less in the tube, the rest can often close up further.
  thinner = memory.quotes.finds.thinner_than(tip)?.proposal else return
  closer = await searches.search_in_background(copy thinner.design, copy thinner)
  studio.receive(thinner)
  studio.receive(closer)
}

fn quote_each(take wanted: List<Change>) {
  tip = studio.accepted else return
  for change in wanted {
    if memory.quotes.has_tried(tip, change) { continue }
    altered = changed(tip.proposal.design, change)
    found = if altered == tip.proposal.design {
      tip.proposal
    } else {
      await searches.search_in_background(altered, copy tip.proposal)
    }

    memory.record_quote(tip, change, found, @widths)
  }
}

// The designs that have had their second, longer search. Its find is remembered, so a tip that gets
// thinner goes on with the round, and doesn't begin it again.
var searched_again = Set<Design>()

live are_prices_in = @priced.all(change => quote(change) is not :searching)

live next_to_search =
  @priced.first_where(change => not @searched_again.has(changed(studio.chosen, change)))

pub live is_still_searching = match studio.verdict {
  :searching => true
  :no_fit_found => false
  :fits(_) => not @are_prices_in or @next_to_search is not none
}

// The second round takes one worker, and any change stops it.
task quote_again {
  run while @are_prices_in
  restart on studio.accepted, @next_to_search

  (some(tip), some(change)) = (studio.accepted, @next_to_search) else return
  altered = changed(tip.proposal.design, change)

  // The first round's seed would only retrace its steps. With no worker there's no second search,
  // since it would hold up the page.
  found = await worker.run(() => search(altered, tip.proposal, tries: second_tries, seed: 1))
  if found is some(answer) { memory.record_quote(tip, change, answer, @widths) }
  @searched_again.add(altered)
}
