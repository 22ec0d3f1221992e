import ../units { mm }

type Millimeters = Decimal(2)

// A field that's typed in millimeters, for a length that's kept in micrometers. It turns down one
// that's outside `low` to `high`, and says why.
pub view LengthField(label: Str, length: Int, low: Int, high: Int, on.change: Int) {
  var is_refused = false

  fn enter(typed: Millimeters) {
    @is_refused = not (low / 10 <= typed.units <= high / 10)
    if not @is_refused { on.change(typed.units * 10) }
  }

  <label>
    <span>{label}</span>
    <span class="input">
      <input
        inputmode="decimal"
        aria-label={label}
        value={Millimeters.units((length + 5).floor_div(10))}
        on.change={enter(value)}
      />
      "mm"
    </span>
    if @is_refused {
      <small class="danger" role="alert">"Enter {mm(low)} to {mm(high)} mm."</small>
    }
  </label>
}
