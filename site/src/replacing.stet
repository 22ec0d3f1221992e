// Start from and Open, which replace the open concept, and ask first if that would lose work.
import ./concept { Concept }
import ./shortlist
import ./steps
import ./studio

pub type Answer = keep_and_replace | replace | cancel

pub var is_asking = false
var given: Answer? = none

// Returns whether the concept was replaced.
pub fn replace_with(next: Concept) -> Bool {
  if has_unkept_work() {
    match await ask() {
      :cancel => return false
      :replace => {}
      :keep_and_replace => {
        shortlist.keep_current()
        if has_unkept_work() { return false }
      }
    }
  }

  steps.open(next)
  true
}

pub fn answer(choice: Answer) { (@is_asking, @given) = (false, choice) }

fn ask() -> Answer {
  @is_asking = true
  await until not @is_asking
  @given else panic("the question closed with no answer")
}

// A shortlist that the browser refused to save would be lost at a reload too.
fn has_unkept_work() -> Bool {
  not studio.current.is_among(if shortlist.has_failed { [] } else { shortlist.kept })
}
