import browser
import ../units { BadLength, mm, read_mm }
import ../wording { bad_length_text }

// That of the browser's language. locale.decimal_mark has the page's, which is always English.
pub fn decimal_mark() -> Str {
  if NumberFormat(navigator.language).format(0.5).has(',') { "," } else { "." }
}

// A field that's typed in millimeters, for a length that's kept in micrometers. It turns down
// anything but a length from `low` to `high`, and says what's allowed.
pub view LengthField(label: Str, length: Int, low: Int, high: Int, on.change: Int, on.refuse) {
  var refusal: BadLength? = none

  // Text that isn't a number stays until the field is left, so that it can be mended.
  var mistyped: Text? = none

  // What the field showed when typing began, until the browser reports a change.
  var typed_over: Text? = none

  live shown = @mistyped else mm(length + 5)

  fn enter(typed: Str) {
    (@refusal, @mistyped) = (none, none)
    entered = read_mm(typed, decimal_mark(), low, high) catch bad {
      if not bad.is_number { @mistyped = typed }
      @refusal = bad
      on.refuse()
      return
    }

    on.change(entered)
  }

  // The field rounds, so typing the same figure again means something, though it's no change to the
  // browser.
  fn finish_typing() {
    if @typed_over.take() is some(same) { enter(same) }
  }

  <label>
    <span>{label}</span>
    <span
      class="input"
      on.input={@typed_over = @typed_over else @shown}
      on.change={@typed_over = none}
      on.keyup.enter={finish_typing()}
      on.focusout={
        finish_typing()
        @mistyped = none
      }
    >
      <input inputmode="decimal" aria-label={label} value={@shown} on.change={enter(value)}/>
      "mm"
    </span>
    if @refusal is some(bad) {
      <small class="danger" role="alert">{bad_length_text(bad)}</small>
    }
  </label>
}
