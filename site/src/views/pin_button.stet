// The button that pins a part where it is, or releases it. Enter on the part itself does the same.
import icons { Icon }
import ../design { Part }
import ../steps
import ../studio
import ./lengths { Field }

pub table Offer | tip: Str {
  pin           | "Pin it here"
  release       | "Release the pin"
}

pub fn offer_for(part: Part) -> Offer {
  if part.pin is none { :pin } else { :release }
}

// Whatever is still being typed is entered first. A place that's refused pins nothing, since the
// planner didn't ask for the present one.
pub fn take_offer(offer: Offer, tag: Str) {
  var is_place_refused = false
  for field in Field.all {
    if not lengths.leave(field) and field is :x | :y { is_place_refused = true }
  }

  match offer {
    :pin => if not is_place_refused { steps.apply(:pin(tag, studio.place_of(tag) else return)) }
    :release => steps.apply(:unpin(tag))
  }
}

pub view PinButton(part: Part) {
  // The offer can change while the pointer is down, as when a typed place is entered.
  var offer_at_press = Offer.pin

  fn press(click: PointerEvent) {
    // A key's click has no count, and no pointer went down before it.
    is_by_key = click.click_count == 0
    take_offer(if is_by_key { offer_for(part) } else { @offer_at_press }, part.tag)
    Window.focus("pin")
  }

  // The focus stays until the click, or a field's refusal could move the button from under the
  // press.
  <button
    id="pin"
    class="icon"
    aria-label="Pin"
    data-tip={offer_for(part).tip}
    aria-pressed={part.pin is not none}
    on.pointerdown={@offer_at_press = offer_for(part)}
    on.mousedown.prevent={}
    on.click={press(event)}
  >
    <Icon name={icons.pin}/>
  </button>
}
