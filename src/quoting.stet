// The quotes that a spreadsheet puts around a cell, when it saves it as text.

// The cell's text, or none if the part isn't quoted.
pub fn unquote(part: Str) -> Text? {
  opened = try part.strip_prefix(`"`)
  var rest = try opened.strip_suffix(`"`), text = ""
  while rest.cut('"') is (before, some(after)) {
    rest = try after.strip_prefix(`"`)
    text.add(before)
    text.push('"')
  }

  text.add(rest)
  text
}
