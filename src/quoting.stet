// The quotes that a spreadsheet puts around a cell, when it saves it as text.

spec fn doubled(text: [u8]) -> [u8] {
  text.flat_map(byte => if byte == '"' { [byte, byte] } else { [byte] })
}

// How a spreadsheet saves a cell that it quotes.
spec fn quoted(text: [u8]) -> [u8] { ['"'] + doubled(text) + ['"'] }

// Whether all the quotes come in adjacent pairs.
spec fn is_paired(text: [u8]) -> Bool {
  if text.size == 0 { return true }
  if text[0] != '"' { return is_paired(text[1..]) }
  text.size >= 2 and text[1] == '"' and is_paired(text[2..])
}

spec fn is_quoted(part: [u8]) -> Bool {
  part.size >= 2
    and part[0] == '"'
    and part[part.size - 1] == '"'
    and is_paired(part[1..part.size - 1])
}

proof fn without_quotes(plain: [u8], rest: [u8]) {
  require not plain.has('"')
  claim doubled(plain) == plain
  claim is_paired(plain + rest) == is_paired(rest)

  if plain.size > 0 { without_quotes(plain[1..], rest) }
}

// The cell's text, or none if the part isn't quoted.
pub fn unquote(part: Str) -> Text? {
  claim (result is not none) == is_quoted(part.bytes)

  // No quote or other character is lost or doubled: saving the cell again gives the same part.
  claim if result is some(cell) { quoted(cell.bytes) == part.bytes }

  opened = try part.strip_prefix(`"`)
  var rest = try opened.strip_suffix(`"`), text = ""
  spec inside = rest.bytes
  while rest.cut('"') is (before, some(after)) {
    invariant inside == doubled(text.bytes) + rest.bytes
    invariant is_paired(inside) == is_paired(rest.bytes)

    proof without_quotes(before.bytes, ['"'] + after.bytes)
    rest = try after.strip_prefix(`"`)
    text.add(before)
    text.push('"')
  }

  proof without_quotes(rest.bytes, [])
  text.add(rest)
  text
}
