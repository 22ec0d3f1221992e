// What has been typed in a field and not yet entered. A field rounds what it shows, so its text
// alone can't say whether the shown figure was typed on purpose, or is what's left of typing that
// was taken back.

pub type Edit = insert | erase | undo | redo

// `over` is what the field showed when the typing began, and `texts` is all that it has held since.
// `text` is none if there's nothing to enter.
pub type Typing { over: Text = "", texts: List<Text> = [], pub readonly text: Text? = none }

pub fn Typing.new() -> Typing { Typing {} }

pub fn Typing.has_begun(self) -> Bool { not @texts.is_empty() }

// Takes an edit that has left `in_field` in a field whose own figure is `shown`.
pub fn Typing.follow(edit self, how: Edit, in_field: Str, shown: Str) {
  // There's never anything to enter but what's in the field, and what's typed there always counts.
  claim @text is none or @text == in_field
  claim if how == :insert { @text == in_field }

  // The browser's Undo reaches back to figures from before this typing, and those never count.
  claim if how is :undo | :redo {
    @texts == old @texts and (@text is none or (old @texts).has(in_field))
  } else {
    every text in @texts { text == in_field or (old @texts).has(text) }
  }

  claim if how == :undo and in_field == old @over { @text is none }

  if how is :insert | :erase and @text is none { (@over, @texts) = (shown, []) }
  is_typed = match how {
    :insert => true
    :erase => in_field != @over or not @has_only_grown()
    :undo => in_field != @over and @texts.has(in_field)
    :redo => @texts.has(in_field)
  }

  if how is :insert | :erase { @texts.push(in_field) }
  @text = if is_typed { in_field } else { none }
}

// Whether the field has been longer than the shown figure ever since the typing began. Erasing back
// to that figure then only takes away what was added. Otherwise some of it was typed on purpose.
fn Typing.has_only_grown(self) -> Bool { @texts.all(text => text.size > @over.size) }
