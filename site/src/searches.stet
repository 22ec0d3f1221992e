// The searches for the open concept's own layout.
import worker
import widgets/toasts
import ./design { Design }
import ./layout { Proposal }
import ./memory
import ./search { long_tries, search, usual_tries }
import ./studio
import ./wording { progress_text }

task find_layout {
  run while studio.verdict is :searching
  restart on studio.chosen

  found = await search_in_background(studio.chosen, studio.proposal)
  studio.receive(found)
}

// Searches on from the present layout, for longer and along a new path.
pub action search_longer() {
  skip if running

  seed = Random.below(1_000_000)
  found = await search_in_background(studio.chosen, studio.proposal, tries: long_tries, seed: seed)
  if found.design != studio.chosen { return }

  // The tip may have become thinner during the search, and that's the one to beat.
  before = studio.proposal.accepted_diameter()
  studio.receive(found)
  toasts.show(progress_text(before, found.accepted_diameter()))
}

pub fn stop_searching_longer() { search_longer.stop() }

pub fn search_in_background(
  take wanted: Design,
  take previous: Proposal,
  tries: Int = usual_tries,
  seed: Int = 0,
) -> Proposal {
  found = await worker.run(() => search(wanted, previous, tries: tries, seed: seed))

  // If no worker can be started, the page does the work itself.
  memory.quotes.finds.best_of(found else search(wanted, previous, tries: tries, seed: seed))
}
