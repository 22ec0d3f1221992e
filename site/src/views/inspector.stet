// The bar under the stage, for the part that's selected.
import icons { Icon }
import ../design { Part }
import ../own_parts
import ../selection
import ../steps
import ../studio
import ../wording { choice_text }
import ./length_field { LengthField }
import ./lengths
import ./pin_button { PinButton }

pub view Inspector() {
  <div id="inspector" class="inspector" tabindex="-1">
    if selection.part is some(part) {
      <Controls key={part.tag} part={part}/>
    } else {
      pins = studio.chosen.parts.count(it => it.pin is not none)
      <p class="muted">
        if studio.chosen.parts.is_empty() {
          "The tube is empty. Add a camera or a channel from the parts."
        } else {
          "Drag a part to pin it, and the rest pack around it. Click one to swap or remove it."
        }
      </p>
      if pins > 0 {
        <button on.click={steps.apply(:unpin_all)}>
          <Icon name={icons.pin_off}/>"Release {pins.with_noun("pin")}"
        </button>
      }
    }
  </div>
}

view Controls(part: Part) {
  live models = own_parts.listed.choices_for(part.model)

  fn swap_to(id: Str) {
    steps.apply(:swap(part.tag, @models.first_where(model => model.id() == id) else return))
  }

  <strong style.color={part.model.family().color}>{part.tag}</strong>
  if part.model.family() == :steering {
    <span class="model">{part.model.title()}</span>
  } else {
    <select class="model" aria-label="Model" value={part.model.id()} on.change={swap_to(value)}>
      for model in @models key model {
        <option value={model.id()}>{choice_text(model, own_parts.listed)}</option>
      }
    </select>
  }
  if lengths.place is not none {
    <LengthField field={:x}/>
    <LengthField field={:y}/>
  }
  <PinButton part={part}/>
  <button
    class="icon"
    aria-label="Remove"
    data-tip="Remove"
    on.click={steps.apply(:remove(part.tag))}
  >
    <Icon name={icons.trash_2}/>
  </button>
}
