// Reads a quoted value in free text, where nothing says how a quote inside it would be escaped.
import ./escapes { Escaping, Span }
import ./fields { Value }

pub const quote_marks = ascii_set("\"'")
const followers = ascii_set(" \t\r\n;,:&)]}>\"'")
const shell_marks = ascii_set("|<`")
const sentence_ends = ascii_set(".!?")

// `at` is the opening quote or brace. Of the two ways to escape a quote, this takes the one that
// leaves the value ending at a delimiter, and asks `prefers_backslash` if both do.
pub fn read_quoted(text: [u8], at: Int, prefers_backslash: fn() -> Bool) -> Value? {
  if text[at] == '{' { return read_with(text, at, '}', :doubled('}')) }

  doubled = read_with(text, at, text[at], :doubled(text[at]))
  backslashed = read_with(text, at, text[at], :backslash) else return doubled
  has_backslash = text[backslashed.span.start..backslashed.span.end].has('\\')
  if doubled is none or (has_backslash and prefers_backslash()) { backslashed } else { doubled }
}

fn read_with(text: [u8], at: Int, quote: u8, escaping: Escaping) -> Value? {
  var end = at + 1
  loop {
    byte = try text.get(end)
    is_escape = if escaping is :backslash {
      byte == '\\'
    } else {
      byte == quote and text.get(end + 1) == quote
    }

    if byte == quote and not is_escape { break }
    end += if is_escape { 2 } else { 1 }
  }

  if not is_delimited(text[end + 1..], quote) { return none }
  Value { span: Span { start: at + 1, end }, escaping }
}

// Less may follow a brace, which is likelier to be part of a bare password.
pub fn is_delimited(after: [u8], quote: u8) -> Bool {
  rest = if quote == '}' { after } else { after.trim_start_chars(sentence_ends) }
  next = rest.first() else return true
  rest.starts_with("/>")
    or (followers.has(next) and next != quote)
    or (shell_marks.has(next) and quote != '}')
}
