// Reads the secret that follows a sensitive `name=` or option.
import ./dialects { Dialect, after_quotes, value_size }
import ./escapes { Span }
import ./fields { Value }
import ./overescaped { is_overescaped }
import ./quotes { quote_marks }
import ./structured

pub type Reading =
  | enclosed(Value)  // by JSON's brackets, or by quotes or braces
  | bare(Bare)

// Nothing marks the end of a bare value. It ends as its dialect says, but not before `rest`.
pub data Bare { start: Int, rest: Int, dialect: Dialect }

pub fn Bare.value(self, text: [u8]) -> Value {
  Value {
    span: Span { start: @start, end: @rest + value_size(text[@rest..], @dialect) },
    escaping: if @dialect is :query { :form } else { :verbatim },
  }
}

pub fn Reading.value(self, text: [u8]) -> Value {
  match self {
    :enclosed(value) => value
    :bare(bare) => bare.value(text)
  }
}

// Returns none if it's in escaped quotes. `dialect` is only asked when it matters, since it may
// have to read the rest of the line.
pub fn secret_at(text: [u8], start: Int, dialect: fn() -> Dialect) -> Reading? {
  written = text[start..]
  if is_overescaped(written) { return none }
  if structured.value_at(text, start, is_query: () => dialect() is :query) is some(json) {
    return :enclosed(json)
  }

  // A shell's single quotes have no escapes. For a secret it's safe to assume that they do,
  // because its copies are found whether or not they're escaped.
  if (quote_marks.has(written[0]) or opens_braces(written))
      and quotes.read_quoted(text, start, () => dialect() is not :semicolons) is some(quoted) {
    return :enclosed(quoted)
  }

  rest = after_quotes(text, start)
  :bare(Bare { start, rest, dialect: if is_cut_short(written) { :line } else { dialect() } })
}

// ODBC's quotes are braces, as in `Pwd={a;b}`. Its `{}}a}` only looks like an empty object.
fn opens_braces(value: [u8]) -> Bool {
  value.starts_with("\{}") or (value[0] == '{' and structured.size_of(value) is none)
}

// A quote that's never closed is what's left of a text that was cut short.
fn is_cut_short(value: [u8]) -> Bool { quote_marks.has(value[0]) and not value[1..].has(value[0]) }
