// Text for the drawing's SVG file, which is XML.

// The text with a space for each character that an SVG file can't hold, even as an escape.
pub fn fit_for_xml(text: Str) -> Text {
  var fit = ""
  for char in text.chars {
    fit.push_char(match char {
      '\t' | '\n' | '\r' => char
      '\u{0}'..='\u{1f}' | '\u{fffe}' | '\u{ffff}' => ' '
      else => char
    })
  }

  fit
}
