// The form for an own part.
import widgets/dialog
import ../catalog { Clash, Dimension, Family, Model, Own, max_name_length, max_own_parts }
import ../drafts { Draft, Mistakes }
import ../own_parts
import ../units { BadLength }
import ../wording { bad_length_text, clash_text }
import ./lengths { decimal_mark }

// `edited` is none for a new part.
pub view PartDialog(edited: Own?, on.close) {
  var draft = edited.map(entry => Draft.of(entry)) else Draft {}
  var mistakes = Mistakes {}

  // Nobody should have to fill in the form to learn that the catalog is full.
  var clash: Clash? = if edited is none and own_parts.listed.own.size >= max_own_parts {
    :full
  } else {
    none
  }

  live name_problem: Text? = if @mistakes.has_bad_name {
    "Enter a name of 1 to {max_name_length} characters."
  } else if @clash == :name_taken {
    clash_text(:name_taken)
  } else {
    none
  }

  fn submit() {
    (@mistakes, @clash) = (Mistakes {}, none)
    entry = @draft.entry(decimal_mark()) catch found {
      @mistakes = found
      return
    }

    save(entry) catch found {
      @clash = found
      return
    }

    on.close()
    id = Model.own(entry).id()
    if edited is none { Window.scroll_into_view("edit-{id}") } else { Window.focus("edit-{id}") }
  }

  fn save(entry: Own) {
    if edited is some(before) { own_parts.revise(before, entry) } else { own_parts.add(entry) }
  }

  <dialog.Dialog class="part-dialog" aria-labelledby="part-title" on.close={on.close()}>
    <form on.submit={submit()}>
      <h2 id="part-title">
        if edited is some(before) { "Edit {before.name}" } else { "New part" }
      </h2>
      <label>
        "Family"
        <select aria-label="Family" disabled={edited is not none} value={edit @draft.family}>
          for family in Family.all {
            if family != :steering { <option value={family.name}>{family.title}</option> }
          }
        </select>
      </label>
      <label>
        "Name"
        <input
          aria-label="Name"
          aria-invalid={@name_problem is not none}
          autocomplete="off"
          value={edit @draft.name}
        />
        if @name_problem is some(problem) { <small class="danger" role="alert">{problem}</small> }
      </label>
      if @draft.may_be_rectangle() {
        <div class="segmented" role="group" aria-label="Shape">
          <button type="button" aria-pressed={@draft.is_round} on.click={@draft.is_round = true}>
            "Round"
          </button>
          <button
            type="button"
            aria-pressed={not @draft.is_round}
            on.click={@draft.is_round = false}
          >
            "Rectangle"
          </button>
        </div>
      }
      <div class="sizes">
        for dimension in @draft.dimensions() {
          <SizeField
            dimension={dimension}
            typed={edit @draft.lengths[dimension]}
            refusal={@mistakes.lengths.get(dimension)}
          />
        }
      </div>
      if @draft.dimensions().has(:liner) {
        <p class="hint">"Its outside is the bore and two liners."</p>
      }
      if @clash is some(clash) and clash != :name_taken {
        <p class="alert danger" role="alert">{clash_text(clash)}</p>
      }
      <footer>
        <button class="primary">"Save part"</button>
        <button type="button" on.click={on.close()}>"Cancel"</button>
      </footer>
    </form>
  </dialog.Dialog>
}

view SizeField(dimension: Dimension, edit typed: Text, refusal: BadLength?) {
  <label>
    {dimension.label}
    <span class="input">
      <input
        inputmode="decimal"
        aria-label={dimension.label}
        aria-invalid={refusal is not none}
        autocomplete="off"
        value={edit @typed}
      />
      "mm"
    </span>
    if refusal is some(bad) {
      <small class="danger" role="alert">{bad_length_text(bad)}</small>
    }
  </label>
}
