// The concept that's open. It's saved in the browser, and searched again whenever its design
// changes.
import storage
import unicode
import worker
import extra/undo { History }
import widgets/toasts
import ./catalog { Model }
import ./changes { Change, changed }
import ./concept { Concept, better_answer }
import ./design { Design }
import ./flips { Flip, flipped }
import ./geometry { Length, Point }
import ./layout { Layout, Proposal, accept }
import ./quotes { Quotes }
import ./search { long_tries, search, usual_tries }
import ./wording { progress_text, unflipped_text }

// Only a planner's change is saved here. A tab may not yet have heard of another's latest, so if it
// saved anything by itself, it could take that back.
live store = storage.slot("concept", Concept(:gastroscope), on.outside_change: follow_other_tab())

// The best layout that any tab has found since that change. If it's lost, that only costs a search.
live answer =
  storage.slot<Proposal?>("answer", none, shows_notice: false, on.outside_change: follow_answer())

// Replace promises that Undo can bring a concept back, however many steps have come since.
var history = History<Concept>.new(max_steps: Size.largest())

var selected_tag: Text? = none

pub var quotes = Quotes()

pub var current = @store.value.answered(@answer.value)

pub live is_unreadable = @store.is_unreadable
pub live title = @current.title
pub live target = @current.target
pub live chosen = @current.design
pub live proposal = @current.proposal
pub live verdict = @current.verdict()
pub live accepted = if @verdict is :fits(_) { accept(@proposal) } else { none }
pub live can_undo = @history.can_undo()
pub live can_redo = @history.can_redo()
pub live can_flip = @accepted is not none and not @chosen.parts.is_empty()
pub live selected = if @selected_tag is some(tag) { @chosen.part(tag) } else { none }

pub fn select(tag: Text?) { @selected_tag = tag }

// Where a part is pinned, or else where it's drawn. It's none for one that hasn't been placed yet.
pub fn place_of(tag: Str) -> Point? {
  part = try @chosen.part(tag)
  if part.pin is none { @proposal.outline_of(tag)?.center } else { part.pin }
}

pub fn pin_in_place(tag: Str) { apply(:pin(tag, place_of(tag) else return)) }

// A change that has been quoted takes the quote's own layout, which a new search might not find.
pub fn apply(change: Change) {
  var next = Concept { ..@current, design: changed(@chosen, change) }
  if @accepted is some(tip) and @quotes.layout_for(tip, change) is some(quoted) {
    next.receive(quoted.proposal)
  }

  take_step(next)
}

// A blank name is ignored.
pub fn rename(name: Str) {
  trimmed = unicode.trim(name)
  if not trimmed.is_empty() { take_step(Concept { ..@current, title: trimmed }) }
}

pub fn set_target(diameter: Length) { take_step(Concept { ..@current, target: diameter }) }

// Takes a draft's design, and searches on from its arrangement.
pub fn continue_from(draft: Proposal) {
  if draft.design == @chosen { return }
  take_step(Concept { ..@current, design: draft.design, proposal: draft, is_draft: true })
}

// This is a step for Undo too, but doesn't go through `save`. That would take any thinner tip that
// pricing has just found, in place of the mirror image.
pub fn flip(way: Flip) {
  if unflipped_text(flipped(@proposal, way).faults()) is some(text) {
    toasts.show(text, kind: :warning, duration: 10s)
    return
  }

  next = @current.after_flip(way)
  if next == @current { return }
  @history.record(@current)
  write(next)
}

// Puts another concept in this one's place. A claim in app.stet says when that may be done.
pub fn open(other: Concept) { take_step(other) }

// One step for Undo.
fn take_step(next: Concept) {
  if next == @current { return }
  @history.record(@current)
  save(next)
}

pub fn step_back() {
  var restored = copy @current
  if @history.undo(edit restored) { save(restored) }
}

pub fn step_forward() {
  var restored = copy @current
  if @history.redo(edit restored) { save(restored) }
}

fn save(take next: Concept) {
  if @accepted is some(tip) { @quotes.remember(tip) }
  if not next.needs_search() { next.receive(@quotes.finds.best_of(next.proposal)) }

  // A freed tag is used again, and the next part to have it shouldn't arrive selected.
  if @selected_tag is some(tag) and next.design.part(tag) is none { @selected_tag = none }
  if next.design != @chosen or next.proposal != @proposal { search_longer.stop() }
  write(next)
}

fn write(next: Concept) {
  @current = next
  @answer.set(none)
  @store.set(next)
}

// Undo mustn't erase another tab's work. But a tab with an earlier version of the page saves its
// answers with the concept, and those are no reason to forget anything.
fn follow_other_tab() {
  own = @current.answered(@store.value.proposal)
  @current = @store.value

  // No answer replaces a tip that's as thin, so only a planner can have rearranged this one.
  is_rearranged = own.verdict() == @verdict and @verdict is :fits(_) and own.proposal != @proposal
  if is_rearranged or (own.title, own.target, own.design) != (@title, @target, @chosen) {
    @history.clear()
  }

  follow_answer()
}

// If two tabs' answers crossed and the wider one stands, this saves the thinner one again.
fn follow_answer() { receive(@answer.value else return) }

// Offers the concept a search's answer. That's no step for Undo, and stops no other search.
pub fn receive(found: Proposal) {
  if found.design != @chosen { return }
  @current.receive(found)
  best = copy @proposal
  @answer.change(it => it = better_answer(it, best))
}

pub fn record_quote(tip: Layout, change: Change, found: Proposal, models: [Model]) {
  @quotes.record(tip, change, found, models)
}

pub fn pass_down(tag: Str, models: [Model]) {
  @quotes.pass_down(@accepted else return, tag, models)
}

task find_layout {
  run while @verdict is :searching
  restart on @chosen

  found = await search_in_background(@chosen, @proposal)
  receive(found)
}

// Searches on from the present layout, for longer and along a new path.
pub action search_longer() {
  skip if running

  found =
    await search_in_background(@chosen, @proposal, tries: long_tries, seed: Random.below(1_000_000))
  if found.design != @chosen { return }

  // The tip may have become thinner during the search, and that's the one to beat.
  before = @proposal.accepted_diameter()
  receive(found)
  toasts.show(progress_text(before, found.accepted_diameter()))
}

pub fn search_in_background(
  take wanted: Design,
  take previous: Proposal,
  tries: Int = usual_tries,
  seed: Int = 0,
) -> Proposal {
  found = await worker.run(() => search(wanted, previous, tries: tries, seed: seed))

  // If no worker can be started, the page does the work itself.
  @quotes.finds.best_of(found else search(wanted, previous, tries: tries, seed: seed))
}
