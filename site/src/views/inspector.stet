// The bar under the stage, for the part that's selected.
import browser
import icons { Icon }
import ../design { Part }
import ../geometry { Point, max_coordinate }
import ../own_parts
import ../selection
import ../steps
import ../studio
import ../wording { choice_text }
import ./length_field { LengthField }

pub view Inspector() {
  <div id="inspector" class="inspector" tabindex="-1">
    if selection.part is some(part) {
      <Controls key={part.tag} part={part}/>
    } else {
      pins = studio.chosen.parts.count(it => it.pin is not none)
      <p class="muted">
        if studio.chosen.parts.is_empty() {
          "The tube is empty. Add a camera or a channel from the parts."
        } else {
          "Drag a part to pin it, and the rest pack around it. Click one to swap or remove it."
        }
      </p>
      if pins > 0 {
        <button on.click={steps.apply(:unpin_all)}>
          <Icon name={icons.pin_off}/>"Release {pins.with_noun("pin")}"
        </button>
      }
    }
  </div>
}

view Controls(part: Part) {
  live models = own_parts.listed.choices_for(part.model)

  // Whether the pin button offered to pin when the pointer last went down on it.
  var offered_pin = false
  var is_place_refused = false

  // Leaving its field enters a place that's still being typed.
  fn press_pin(should_pin: Bool) {
    @is_place_refused = false
    if document.active_element?.as<HTMLInputElement>() is some(field) { field.blur() }
    await next_draw()
    if not should_pin {
      steps.apply(:unpin(part.tag))
    } else if not @is_place_refused {
      steps.pin_in_place(part.tag)
    }

    Window.focus("pin")
  }

  fn swap_to(id: Str) {
    steps.apply(:swap(part.tag, @models.first_where(model => model.id() == id) else return))
  }

  <strong style.color={part.model.family().color}>{part.tag}</strong>
  if part.model.family() == :steering {
    <span class="model">{part.model.title()}</span>
  } else {
    <select class="model" aria-label="Model" value={part.model.id()} on.change={swap_to(value)}>
      for model in @models key model {
        <option value={model.id()}>{choice_text(model, own_parts.listed)}</option>
      }
    </select>
  }
  if studio.place_of(part.tag) is some(at) {
    <LengthField
      label="X"
      length={at.x}
      low={-max_coordinate}
      high={max_coordinate}
      on.change={steps.apply(:pin(part.tag, Point { ..at, x: value }))}
      on.refuse={@is_place_refused = true}
    />
    <LengthField
      label="Y"
      length={at.y}
      low={-max_coordinate}
      high={max_coordinate}
      on.change={steps.apply(:pin(part.tag, Point { ..at, y: value }))}
      on.refuse={@is_place_refused = true}
    />
  }

  // The focus stays until the click, or a field's refusal could move the button from under the
  // press.
  <button
    id="pin"
    class="icon"
    aria-label="Pin"
    data-tip={if part.pin is none { "Pin it here" } else { "Release the pin" }}
    aria-pressed={part.pin is not none}
    on.pointerdown={@offered_pin = part.pin is none}
    on.mousedown.prevent={}
    on.click={await press_pin(if event.click_count > 0 { @offered_pin } else { part.pin is none })}
  >
    <Icon name={icons.pin}/>
  </button>
  <button
    class="icon"
    aria-label="Remove"
    data-tip="Remove"
    on.click={steps.apply(:remove(part.tag))}
  >
    <Icon name={icons.trash_2}/>
  </button>
}
