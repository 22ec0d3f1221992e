// A field that's typed in millimeters, and says what's allowed if it turns something down.
import browser
import ../steps
import ../typing { Edit }
import ../wording { bad_length_text }
import ./keys { shortcut_for }
import ./lengths { Field }

pub view LengthField(field: Field) {
  task put_away_when_gone {
    on_exit(() => lengths.put_away(field))
    await until false
  }

  <label>
    <span>{field.label}</span>
    // Typing the shown figure again means something, though it's no change to the browser.
    <span class="input" on.keydown.enter={lengths.enter(field)} on.focusout={lengths.leave(field)}>
      <input
        inputmode="decimal"
        aria-label={field.label}
        value={lengths.text_of(field)}
        on.input={lengths.follow(field, edit_of(browser.event_of(event.handle)), value)}
        on.change={lengths.enter(field)}
        on.keydown={press(field, event)}
      />
      "mm"
    </span>
    if lengths.entries[field].refusal is some(bad) {
      <small class="danger" role="alert">{bad_length_text(bad)}</small>
    }
  </label>
}

// Undo and Redo are the browser's until the field has taken a figure, and after that for as long as
// there's typing for them to work on.
fn press(field: Field, key: KeyEvent) {
  entry = lengths.entries[field]
  if not entry.has_taken_figure { return }
  shortcut = shortcut_for(key) else return
  match shortcut {
    :undo if entry.typing.text is none => {
      lengths.drop_typing(field)
      steps.undo()
    }
    :redo if not entry.typing.has_begun() => steps.redo()
    else => return
  }

  key.prevent_default()
}

fn edit_of(event: Event?) -> Edit {
  input = event?.as<InputEvent>() else return :insert
  match input.input_type {
    "historyUndo" => :undo
    "historyRedo" => :redo
    else => if (input.data else "").is_empty() { :erase } else { :insert }
  }
}
