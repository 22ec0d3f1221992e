import browser
import widgets/shortcuts
import ../steps
import ../typing { Edit, Typing }
import ../units { BadLength, mm, read_mm }
import ../wording { bad_length_text }

// That of the browser's language. locale.decimal_mark has the page's, which is always English.
pub fn decimal_mark() -> Str {
  if NumberFormat(navigator.language).format(0.5).has(',') { "," } else { "." }
}

// The labels of the fields that have taken a figure. A field is made anew each time it's shown.
var entered_in = Set<Text>()

// A field that's typed in millimeters, for a length that's kept in micrometers. It turns down
// anything but a length from `low` to `high`, and says what's allowed.
pub view LengthField(label: Str, length: Int, low: Int, high: Int, on.change: Int, on.refuse) {
  var refusal: BadLength? = none
  var typing = Typing()

  live shown = mm(length + 5)

  fn follow(how: Edit, in_field: Str) {
    @typing.follow(how, in_field, @shown)
    if @typing.text is none { @refusal = none }
  }

  fn enter() {
    finished = replace(edit @typing, Typing())
    typed = finished.text else return
    entered = read_mm(typed, decimal_mark(), low, high) catch bad {
      // Text that isn't a number stays until the field is left, so that it can be mended.
      if not bad.is_number { @typing = finished }
      @refusal = bad
      on.refuse()
      return
    }

    @refusal = none
    @entered_in.add(label)
    on.change(entered)
  }

  // Undo and Redo are the browser's for as long as there's typing for them to work on.
  fn press(key: KeyEvent) {
    if not @entered_in.has(label) { return }
    match shortcuts.keys_of(key) else "" {
      "mod+z" if @typing.text is none => {
        @typing = Typing()
        steps.undo()
      }
      "mod+shift+z" if not @typing.has_begun() => steps.redo()
      else => return
    }

    key.prevent_default()
  }

  <label>
    <span>{label}</span>
    // Typing the shown figure again means something, though it's no change to the browser.
    <span
      class="input"
      on.keydown.enter={enter()}
      on.focusout={
        enter()
        @typing = Typing()
      }
    >
      <input
        inputmode="decimal"
        aria-label={label}
        value={@typing.text else @shown}
        on.input={follow(edit_of(browser.event_of(event.handle)), value)}
        on.change={enter()}
        on.keydown={press(event)}
      />
      "mm"
    </span>
    if @refusal is some(bad) {
      <small class="danger" role="alert">{bad_length_text(bad)}</small>
    }
  </label>
}

fn edit_of(event: Event?) -> Edit {
  input = event?.as<InputEvent>() else return :insert
  match input.input_type {
    "historyUndo" => :undo
    "historyRedo" => :redo
    else => if (input.data else "").is_empty() { :erase } else { :insert }
  }
}
