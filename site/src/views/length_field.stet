import ../units { mm }

type Millimeters = Decimal(2)

// A field that's typed in millimeters, for a length that's kept in micrometers. It turns down one
// that's outside `low` to `high`, and says why.
pub view LengthField(label: Str, length: Int, low: Int, high: Int, on.change: Int) {
  var is_refused = false

  // What the field showed when typing began, until the browser reports a change.
  var typed_over: Millimeters? = none

  live shown = Millimeters.units((length + 5).floor_div(10))

  fn enter(typed: Millimeters) {
    @is_refused = not (low / 10 <= typed.units <= high / 10)
    if not @is_refused { on.change(typed.units * 10) }
  }

  // The field rounds, so typing the same figure again means something, though it's no change to the
  // browser.
  fn finish_typing() {
    if @typed_over.take() is some(same) { enter(same) }
  }

  <label>
    <span>{label}</span>
    <span
      class="input"
      on.input={@typed_over = @typed_over else @shown}
      on.change={@typed_over = none}
      on.keyup.enter={finish_typing()}
      on.focusout={finish_typing()}
    >
      <input inputmode="decimal" aria-label={label} value={@shown} on.change={enter(value)}/>
      "mm"
    </span>
    if @is_refused {
      <small class="danger" role="alert">"Enter {mm(low)} to {mm(high)} mm."</small>
    }
  </label>
}
