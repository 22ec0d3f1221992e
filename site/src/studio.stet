// The concept that's open. It's saved in the browser, and searched again whenever its design
// changes.
import storage
import worker
import ./concept { Concept }
import ./search { search }

live store = storage.slot("concept", Concept(:gastroscope))

pub live title = @store.value.title
pub live target = @store.value.target
pub live chosen = @store.value.design
pub live proposal = @store.value.proposal
pub live verdict = @store.value.verdict()

task find_layout {
  run while @verdict is :searching
  restart on @chosen

  (design, previous) = (@chosen, @proposal)

  // If no worker can be started, the page does the work itself.
  found = await worker.run(() => search(design, previous)) else search(design, previous)
  @store.change(it => if it.design == found.design { it.proposal = found })
}
