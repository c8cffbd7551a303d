// Reads a YAML block, which is the indented lines below `name: |` or `name: >`.
import ./escapes { Escaping, Span }
import ./fields { Field }
import ./pieces { Piece }
import ./words { blanks, first_line, is_line_end, is_phrase_byte, line_end_size, skip_back, spaces }

const indicators = ascii_set("+-0123456789")

// Returns whether a block's mark is all that's left of the line.
pub fn is_mark(rest: [u8]) -> Bool {
  rest is ['|' | '>', ..] and is_line_end(rest[rest.skip(rest.skip(1, indicators), spaces)..])
}

// Returns the block below this name, from its first nonblank byte to its last. It may be empty.
pub fn below(text: [u8], name: Span, mark: Int) -> Field {
  column = column_of(text, name.start)
  var end = mark + first_line(text[mark..]).size
  var value = Span { start: end, end }, indentation = 0
  while end < text.size {
    start = end + line_end_size(text[end..])
    line = first_line(text[start..])
    end = start + line.size
    depth = line.skip(0, spaces)
    if depth == line.size { continue }
    if depth <= column { break }

    if indentation == 0 { (value.start, indentation) = (start + depth, depth) }
    value.end = start + line.trim_end_chars(blanks).size
  }

  Field { name: :written(name), value, escaping: :verbatim, kind: :block(indentation) }
}

// The list may match just the end of a name, as in `Access Token` or `example.com/token`. The
// dashes of a list's items aren't part of it.
fn column_of(text: [u8], listed: Int) -> Int {
  line = skip_back(text, 0, listed, byte => byte is not ('\r' | '\n'))
  word = skip_back(text, line, listed, byte => {
    byte is ':' | '/' | '"' | '\'' or (is_phrase_byte(byte) and byte != ' ')
  })

  var start = text.skip(skip_back(text, line, word, is_phrase_byte), spaces)
  while text[start..].starts_with("- ") { start = text.skip(start + 1, spaces) }
  start - line
}

// Adds the text that YAML would read from each block, from `first` on, as a second secret on the
// same bytes. These pieces aren't opened, since their blocks have been.
pub fn add_unindented(edit all: List<Piece>, first: Int) {
  for index in first..all.size {
    block = all[index]
    if not block.is_secret or block.indentation == 0 { continue }

    escaping = Escaping.indented(block.indentation)
    view = block.view.decode(block.view.whole(), escaping)
    if view.bytes == block.view.bytes { continue }

    Piece { place, role, holder, .. } = block
    all.push(Piece { view, escaping, place, role, holder, is_secret: true })
  }
}
