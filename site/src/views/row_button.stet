// A button that takes its own row away. Another row then takes its place, so it ignores the rest of
// a double click, and a key that's held down.
pub view RowButton(on.press, children: view(), ...button) {
  <button
    on.click={if event.click_count < 2 { on.press() }}
    on.keydown.enter={if event.repeat { event.prevent_default() }}
    ...
  >
    children()
  </button>
}
