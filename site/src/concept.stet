// A concept is the document that a planner works on.
import json { Json }
import ./design { Design }
import ./flips { Flip, flipped }
import ./geometry { Length }
import ./layout { Proposal }
import ./presets { Preset }
import ./ranking { should_replace }

// `target` is the diameter to aim for. `proposal` is the search's answer, except while it's a draft
// or is for an earlier design. Then it's only where the next search starts.
pub data Concept { title: Text, target: Length, design: Design, proposal: Proposal, is_draft: Bool }
pub Concept is Json

pub fn Concept.new(preset: Preset) -> Concept {
  claim result.verdict() is :searching

  Concept {
    title: preset.title,
    target: preset.target,
    design: preset.design(),
    proposal: Proposal.blank(),
    is_draft: true,
  }
}

pub fn Concept.needs_search(self) -> Bool { @proposal.design != @design or @is_draft }

// Whether this is the same work as a sample or one of these, however its parts are arranged.
pub fn Concept.is_among(self, kept: [Concept]) -> Bool {
  // Nothing that the planner has set is missing from that other concept.
  claim if result {
    (any other in kept { @is_saved_in(other.title, other.target, other.design) })
      or any preset in Preset.all { @is_saved_in(preset.title, preset.target, preset.design()) }
  }

  claim if kept.any(
    other => (other.title, other.target, other.design) == (@title, @target, @design)
  ) {
    result
  }

  kept.any(other => @is_same_work(other))
    or Preset.all.any(preset => @is_same_work(Concept(preset)))
}

spec fn Concept.is_saved_in(self, title: Str, target: Int, design: Design) -> Bool {
  @title == title
    and @target == target
    and @design.limits == design.limits
    and (every part in @design.parts { design.parts.has(part) })
    and every rule in @design.rules { design.rules.has(rule) or design.rules.has(rule.reversed()) }
}

fn Concept.is_same_work(self, other: Concept) -> Bool {
  (@title, @target, @design.limits) == (other.title, other.target, other.design.limits)
    and @design.has_all_of(other.design)
    and other.design.has_all_of(@design)
}

// Takes a search's answer, unless the design has changed since the search began, or the concept
// already has a better tip. That tip wins a tie, so that no search takes back a flip.
pub fn Concept.receive(edit self, found: Proposal) {
  claim @title == old @title and @target == old @target and @design == old @design

  // A tip only ever gives way to a thinner one.
  claim if old @verdict() is :fits(before) {
    self == old self or (@verdict() is :fits(after) and after < before)
  }

  // No accepted answer for this design is passed over for a wider one.
  claim if found.design == @design and found.accepted_diameter() is some(offered) {
    @verdict() is :fits(after) and after <= offered
  }

  // Any answer for this design ends the wait, even a miss, and one for another changes nothing.
  claim if found.design == @design {
    @proposal.design == @design and not @is_draft
  } else {
    self == old self
  }

  claim self == old self or @proposal == found

  if found.design != @design { return }
  if @verdict() is :fits(held)
      and not should_replace(held, found.accepted_diameter(), :tie_to_held) {
    return
  }

  (@proposal, @is_draft) = (found, false)
}

pub fn Concept.answered(self, found: Proposal?) -> Concept {
  var next = copy self
  if found is some(proposal) { next.receive(proposal) }
  next
}

// Whether it took a planner to make this of the earlier concept, and not just a search. A tab with
// an earlier version of the page saves its searches' answers in the concept too.
pub fn Concept.has_work_since(self, earlier: Concept) -> Bool {
  if (@title, @target, @design) != (earlier.title, earlier.target, earlier.design) { return true }

  // No answer replaces a tip that's as thin, so only a planner can have rearranged this one.
  var searched = copy earlier
  searched.receive(@proposal)
  verdict = @verdict()
  verdict is :fits(_) and verdict == searched.verdict() and @proposal != searched.proposal
}

// Which of two answers to keep for all the tabs. The saved one wins a tie, or two tabs would go on
// saving over each other.
pub fn better_answer(saved: Proposal?, found: Proposal) -> Proposal {
  claim result.design == found.design and (result == found or result == saved)
  claim if found.is_sound() { result.is_sound() and result.diameter <= found.diameter }
  claim if saved is some(other) and other.design == found.design and other.is_sound() {
    result == other or (result.is_sound() and result.diameter < other.diameter)
  }

  earlier = saved else return found
  if earlier.design != found.design { return found }
  held = earlier.accepted_diameter() else return found
  if should_replace(held, found.accepted_diameter(), :tie_to_held) { found } else { earlier }
}

// The concept with its tip's mirror image, if the judge accepts both.
pub fn Concept.after_flip(self, way: Flip) -> Concept {
  // The diameter stays, there's nothing to search for, and there's no new work to lose.
  claim result.verdict() == @verdict()
  claim result.title == @title and result.target == @target and result.design == @design

  // A pinned part stays put.
  claim every index, part in @proposal.design.parts {
    part.pin is none or result.proposal.centers[index] == @proposal.centers[index]
  }

  claim if @verdict() is :fits(_) and flipped(@proposal, way).is_sound() {
    result.proposal == flipped(@proposal, way)
  } else {
    result == self
  }

  if @verdict() is not :fits(_) { return self }
  Concept { ..self, proposal: layout.accept(flipped(@proposal, way))?.proposal else @proposal }
}

// Whether or not the first is refused, the same flip twice leaves the concept exactly as it was.
pub proof fn flipping_twice(concept: Concept, way: Flip) {
  claim concept.after_flip(way).after_flip(way) == concept

  flips.flips_back(concept.proposal, way)
}

// There's no case for "impossible", since a search can't show that.
pub type Verdict = searching | no_fit_found | fits(diameter: Length)

pub fn Concept.verdict(self) -> Verdict {
  // A diameter is only ever given for an accepted layout of exactly the chosen design.
  claim if result is :fits(diameter) {
    @proposal.design == @design
      and layout.accept(@proposal) is some(accepted)
      and accepted.diameter() == diameter
  }

  // No fit found is said exactly when the search for the chosen design is over, and the judge
  // refused its answer. So it's never said of a draft, of an earlier design, or of a layout that
  // fits.
  spec has_answer = @proposal.design == @design and not @is_draft
  claim (result is :no_fit_found) == (has_answer and layout.accept(@proposal) is none)
  claim (result is :searching) == not has_answer

  // Whatever was saved, it gets a verdict.
  claim never panics
  claim terminates

  if @needs_search() { return :searching }
  :fits(@proposal.accepted_diameter() else return :no_fit_found)
}
