// Undoes one layer of escaping at a time, and remembers where each byte came from. So whatever is
// found at any depth can be replaced in the file itself, and nothing has to be encoded again.
import scan
import sha256
import ./words { spaces }

pub type Escaping =
  | verbatim
  | backslash      // as in JSON. A backslash before any punctuation is dropped too
  | percent        // as in a URL
  | form           // as in a URL's query, where a plus is a space
  | doubled(u8)    // this closing quote is written twice, as in `Password="a""b"`
  | pasted(Bool)   // just JSON's escapes of punctuation, and whether a quote's is among them
  | indented(Int)  // up to this many spaces after each line end, as in a YAML block
  | base64         // only for a run's text, which has offsets of its own and isn't decoded here

pub data Span { start: Int, end: Int }

pub fn Span.covers(self, inner: Span) -> Bool { @start <= inner.start and inner.end <= @end }

// Returns what's left of a span without some parts of it, which are in order.
pub fn gaps(whole: Span, parts: [Span]) -> List<Span> {
  var spans = List<Span>(), start = whole.start
  for part in parts {
    if start < part.start { spans.push(Span { start, end: part.start }) }
    start = part.end
  }

  if start < whole.end { spans.push(Span { start, end: whole.end }) }
  spans
}

// Part of a text, with some layers of escaping undone. Offsets "in the file" are those of the text
// that the first view was made of, which may also be the report or the text of a run.
pub type View {
  pub readonly bytes: List<u8>,

  // The offset in the file at which each byte's spelling starts, and then the offset of the end.
  // The bytes that one escape stands for share an offset.
  origins: List<Int>,
}

pub fn View.of_text(text: [u8]) -> View { View.at(0, text) }

pub fn View.at(start: Int, text: [u8]) -> View {
  View { bytes: copy text, origins: List.filled_by(text.size + 1, at => start + at) }
}

pub fn View.whole(self) -> Span { Span { start: 0, end: @bytes.size } }

// The part of the file that spells all of the bytes.
pub spec fn View.extent(self) -> Span {
  Span { start: @origins.get(0) else 0, end: @origins.get(@bytes.size) else 0 }
}

// Returns the part of the file that spells these bytes.
pub fn View.in_file(self, span: Span) -> Span {
  Span { start: @origins[span.start], end: @origins[span.end] }
}

pub fn View.offset_in_file(self, at: Int) -> Int { @origins[at] }

// Returns the bytes whose spelling a part of the file touches.
pub fn View.from_file(self, in_file: Span) -> Span {
  first_origin = @origins[@origins.partition_point(origin => origin <= in_file.start) - 1]
  Span {
    start: @origins.partition_point(origin => origin < first_origin),
    end: @origins.partition_point(origin => origin < in_file.end),
  }
}

// Widens a part of the file so that it doesn't begin or end inside one of this view's escapes.
pub fn View.widen(self, in_file: Span) -> Span { @in_file(@from_file(in_file)) }

// Decodes some of the bytes. Anything that isn't a valid escape stands for itself.
pub fn View.decode(self, span: Span, escaping: Escaping) -> View {
  var bytes = List<u8>(), origins = List<Int>(), at = span.start
  bytes.reserve(span.end - span.start)
  origins.reserve(span.end - span.start + 1)
  while at < span.end {
    if read_escape(@bytes[at..span.end], escaping) is some(escape) {
      push_utf8(edit bytes, escape.code)
      origins.grow_to(bytes.size, @origins[at])
      at += escape.size
    } else {
      bytes.push(@bytes[at])
      origins.push(@origins[at])
      at += 1
    }
  }

  origins.push(@origins[span.end])
  View { bytes, origins }
}

// Visits everything that the view can be decoded to. Nothing says which escaping is outermost, so
// this tries every order. Those with fewer layers undone come first.
pub fn View.each_decoding(self, visit: fn(View)) {
  var seen = Set<[u8; 32]>(), layer = decodings(self)
  while not layer.is_empty() {
    var next_layer = List<View>()
    for decoded in layer {
      if not seen.add(sha256.sha256(decoded.bytes)) { continue }
      visit(decoded)
      next_layer.append(decodings(decoded))
    }

    layer = next_layer
  }
}

// An escape is longer than what it stands for, so each of these is shorter, and the search ends.
fn decodings(view: View) -> List<View> {
  var views = List<View>()
  for (marker, escaping) in [(u8('\\'), Escaping.backslash), (u8('%'), Escaping.percent)] {
    if not view.bytes.has(marker) { continue }
    decoded = view.decode(view.whole(), escaping)
    if decoded.bytes.size < view.bytes.size { views.push(decoded) }
  }

  views
}

// Decodes these parts, which are in order, and keeps the rest as it is.
pub fn View.decode_parts(self, parts: [Span], escaping: Escaping) -> View {
  var joined = View { bytes: [], origins: [@origins[0]] }, at = 0
  for part in parts {
    joined.append(@decode(Span { start: at, end: part.start }, :verbatim))
    joined.append(@decode(part, escaping))
    at = part.end
  }

  joined.append(@decode(Span { start: at, end: @bytes.size }, :verbatim))
  joined
}

fn View.append(edit self, next: View) {
  @bytes.extend(next.bytes)
  @origins.extend(next.origins[1..])
}

// Returns whether the text has JSON's escape of a mark, perhaps with its backslash escaped again.
pub fn has_escaped_mark(text: [u8]) -> Bool {
  for at, byte in text {
    if byte == '\\' and read_mark_escape(text[at..]) is not none { return true }
  }

  false
}

// Decodes a text whose place in the file doesn't matter.
pub fn unescape(text: [u8], escaping: Escaping) -> List<u8> {
  claim if escaping is :backslash | :percent { result == text or result.size < text.size }
  claim if has_no_escape(text, escaping) { result == text }

  var bytes = List<u8>(), at = 0
  bytes.reserve(text.size)
  while at < text.size {
    if read_escape(text[at..], escaping) is some(escape) {
      push_utf8(edit bytes, escape.code)
      at += escape.size
    } else {
      bytes.push(text[at])
      at += 1
    }
  }

  bytes
}

spec fn has_no_escape(text: [u8], escaping: Escaping) -> Bool {
  (escaping is :backslash and not text.has('\\')) or (escaping is :percent and not text.has('%'))
}

// The text has these bytes in it, or does once some layers of backslash and percent escapes have
// been undone, in any order.
pub spec fn spells(text: [u8], bytes: [u8]) -> Bool {
  decreases text.size

  if text.contains(bytes) { return true }

  first = unescaped(text, :backslash)
  second = unescaped(text, :percent)
  (first.size < text.size and spells(first, bytes))
    or (second.size < text.size and spells(second, bytes))
}

// This is `unescape` for claims, whose lists may be too long for code.
pub spec fn unescaped(text: [u8], escaping: Escaping) -> [u8] {
  if text.size <= 1 << 48 and unescape(text, escaping) returns _ {
    unescape(text, escaping)
  } else {
    text
  }
}

// `size` bytes stand for the character with this code.
data Escape { code: Int, size: Int }

fn read_escape(text: [u8], escaping: Escaping) -> Escape? {
  claim if result is some(escape) {
    0 < escape.size <= text.size
      and if escaping is :backslash | :percent { utf8_size(escape.code) < escape.size }
  }

  match (escaping, text[0]) {
    (:backslash, '\\') => read_backslash_escape(text)
    (:pasted(_), '\\') => read_pasted_escape(text)
    (:percent | :form, '%') => read_percent_escape(text)
    (:form, '+') => Escape { code: ' ', size: 1 }
    (:indented(depth), '\r' | '\n') => Escape {
      code: text[0],
      size: text.first_items(depth + 1).skip(1, spaces),
    }
    (:doubled(quote), first) if first == quote and text.get(1) == quote => Escape {
      code: quote,
      size: 2,
    }
    else => none
  }
}

fn read_backslash_escape(text: [u8]) -> Escape? {
  letter = try text.get(1)
  code: Int = match letter {
    'b' => 0x08
    'f' => 0x0C
    'n' => '\n'
    'r' => '\r'
    't' => '\t'
    'u' => return read_unicode_escape(text)
    ' '..='~' if not letter.is_letter() and not letter.is_digit() => letter
    else => return none
  }

  Escape { code, size: 2 }
}

// A backslash that's left in front of a plain quote would escape it.
fn read_pasted_escape(text: [u8]) -> Escape? {
  if text.starts_with(`\\"`) { return none }
  if text.starts_with(`\\`) { read_backslash_escape(text) } else { read_mark_escape(text) }
}

// Other escapes are as likely to be a Windows path's, or a password's own characters.
fn read_mark_escape(text: [u8]) -> Escape? {
  if text.get(1) is not some('/' | 'u') { return none }

  escape = try read_backslash_escape(text)
  mark = try u8.of(escape.code)
  if mark is '!'..='~' and mark != '\\' and not mark.is_letter() and not mark.is_digit() {
    escape
  } else {
    none
  }
}

// Half of a surrogate pair keeps its own code, so that secrets that differ there stay different.
fn read_unicode_escape(text: [u8]) -> Escape? {
  if scan.unicode_escape(text) is some((char, size)) { return Escape { code: Int(char), size } }
  Escape { code: try text.slice(2, 6)?.parse_digits(16), size: 6 }
}

// Reads a whole character or nothing, so that the "%ab" of "100%able" stands for itself.
fn read_percent_escape(text: [u8]) -> Escape? {
  var utf8: [u8; 4] = [0; 4]
  for index in 0..utf8.size {
    ['%', high, low] = try text.slice(3 * index, 3 * index + 3) else return none
    utf8[index] = u8(try high.to_digit(16) * 16 + try low.to_digit(16))
    if utf8[..index + 1].decode_char(0) is some((char, size)) {
      return Escape { code: Int(char), size: 3 * size }
    }
  }

  none
}

spec fn utf8_size(code: Int) -> Int {
  if code < 0x80 { 1 } else if code < 0x800 { 2 } else if code < 0x10000 { 3 } else { 4 }
}

// Unlike a Char, `code` may be a surrogate.
fn push_utf8(edit bytes: List<u8>, code: Int) {
  claim bytes.size == (old bytes).size + utf8_size(code)

  if code < 0x80 { return bytes.push(u8(code)) }

  (lead, continuations) = if code < 0x800 {
    (0xC0, 1)
  } else if code < 0x10000 {
    (0xE0, 2)
  } else {
    (0xF0, 3)
  }

  bytes.push(u8(lead | (code >> (6 * continuations))))
  for index in reverse 0..continuations { bytes.push(u8(0x80 | ((code >> (6 * index)) & 0x3F))) }
}

// Past this size a quote's backslashes stop doubling, since a file can nest deeper than that
// allows.
const longest_doubled_quote = 1024

// Adds a layer of escaping to a quote, which may have some already.
pub fn escape_quote(quote: Str, escaping: Escaping) -> Text {
  match escaping {
    :verbatim | :indented(_) | :base64 => quote
    :backslash => {
      is_short = quote.size < longest_doubled_quote
      quote
        .replace(`\`, if is_short { `\\` } else { `\u005c` })
        .replace(`"`, if is_short { `\"` } else { `\u0022` })
    }
    :pasted(has_quotes) => if has_quotes {
      quote.replace(`\`, `\\`).replace(`"`, `\u0022`)
    } else {
      quote
    }
    :percent | :form => quote.percent_encode()
    :doubled(mark) => if mark == '"' { quote.replace(`"`, `""`) } else { quote }
  }
}
