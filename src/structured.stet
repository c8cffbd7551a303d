// Reads a JSON object or list that's the value of a setting, as in `CREDENTIALS={"pass": "X"}`.
import ./escapes { Span }
import ./fields { Value }
import ./members
import ./quotes
import ./words { blanks }

// Returns the size of the object or the list that the text begins with.
pub fn size_of(text: [u8]) -> Int? {
  if text is ['{' | '[', ..] { members.valid_size(text) } else { none }
}

pub fn is_whole(text: [u8]) -> Bool { size_of(text) == text.size }

pub fn is_empty(text: [u8]) -> Bool {
  text is ['{', .., '}'] | ['[', .., ']'] and text.skip(1, blanks) == text.size - 1
}

// Returns the one at `start`, unless it's empty or is only the start of a longer value.
pub fn value_at(text: [u8], start: Int, is_query: fn() -> Bool) -> Value? {
  end = start + try size_of(text[start..])
  (written, after) = (text[start..end], text[end..])
  is_delimited = quotes.is_delimited(after, '"')
    or after.starts_with(`\`)
    or (after.starts_with("#") and is_query())
  if is_empty(written) or not is_delimited { return none }

  decoded = escapes.unescape(written, :form)
  is_encoded = decoded != written and is_whole(decoded) and is_query()
  Value { span: Span { start, end }, escaping: if is_encoded { :form } else { :verbatim } }
}
