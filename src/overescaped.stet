// Finds a passage that has been escaped once more than its surroundings, as {\"password\": \"a\"}
// has. Nothing marks its end, and the text after it has to be read as it's written.
import ./escapes { Span }
import ./fields { Field }
import ./free_text
import ./listing { Listing }
import ./passages
import ./quotes
import ./runs { blanks, is_word_byte, run_start }

const json_openers = ascii_set("[\{ ")

// A value in escaped quotes, or JSON that has them, is read once the passage around it has been
// unescaped.
pub fn is_overescaped(written: [u8]) -> Bool {
  value = written.trim_start_chars(json_openers)
  after = value.trim_start_chars(`\`)
  (value.size - after.size) % 2 == 1 and after.starts_with("\"") and after.contains(`\"`)
}

// Returns the passage whose first quote the backslash at `at` escapes.
pub fn passage_at(text: [u8], at: Int, floor: Int, listing: Listing) -> Field? {
  if not text[at..].starts_with(`\"`) { return none }

  backslashes = run_start(text, floor, at, byte => byte == '\\')
  if (at + 1 - backslashes) % 2 == 0 { return none }

  start = run_start(text, floor, backslashes, byte => byte != '"' and byte != '\n')
  end = closing_quote(text, start, at + 1, floor) else end_of(text, at + 1, listing)
  passages.passage(Span { start, end }, :backslash)
}

// Returns the plain quote that closes the passage, if one opens it.
fn closing_quote(text: [u8], start: Int, first_quote: Int, floor: Int) -> Int? {
  is_opened =
    start - 1 > floor and text[start - 1] == '"' and not quotes.is_delimited(text[start..], '"')
  if not is_opened { return none }

  end = try plain_quote(text, first_quote + 1)
  if quotes.is_delimited(text[end + 1..], '"') { end } else { none }
}

// A passage runs to the next plain quote, but leaves the field, the list or the object that the
// quote is in, as in `echo \"a\" --password "b"`. It also leaves a field on a later line whose
// backslashes are its own. So what's between its strings is read as it's written, to find those.
fn end_of(text: [u8], first_quote: Int, listing: Listing) -> Int {
  var floor = after_string(text, first_quote), at = floor

  // Since the last escaped quote: the brackets that are open, a name or a comma whose value is
  // still to come, and whether a line has ended.
  var open = List<Int>(), lead: Int? = none, is_below = false
  while at < text.size {
    if text[at] == '"' {
      if not is_escaped(text, at) { return open.first() else lead else at }
      floor = after_string(text, at)
      (open, lead, is_below) = ([], none, false)
    } else if text[at] != '\\'
        and free_text.fields_at(text, at, floor, false, listing) is [.., field]
        and field.kind is not :excepted {
      start = start_of(text, field, at, floor)
      value = text[field.value.start..field.value.end]
      is_plain = plain_quote(text[..field.value.end], at) is not none
        or (is_below and value.has('\\') and not value.contains(`\"`))
      if is_plain { return open.first() else start }

      lead = if field.kind is :key { start } else { none }
      floor = field.value.end
    } else if blanks.has(text[at]) {
      if text[at] == '\n' { is_below = true }
    } else {
      if text[at] is '[' | '{' { open.push(lead else at) }
      if text[at] is ']' | '}' { open.pop() }
      lead = if text[at] == ',' { at } else { none }
    }

    at = max(at + 1, floor)
  }

  text.size
}

// Returns the start of the word that a field or its name begins in. `at` is the byte that marked
// it.
fn start_of(text: [u8], field: Field, at: Int, floor: Int) -> Int {
  first = if field.name is :written(name) { name.start } else { min(at, field.value.start) }
  run_start(text, floor, first, byte => is_word_byte(byte) or byte is ':' | '$' | '\'')
}

// Returns the end of the string that the escaped quote at `at` opens, or of that quote if it's
// alone or follows a number, as it does for inches.
fn after_string(text: [u8], at: Int) -> Int {
  depth = backslashes_before(text, at)
  if text.get(at - depth - 1) is some('0'..='9') { return at + 1 }

  for end in at + 1..text.size {
    if text[end] != '"' { continue }
    if not is_escaped(text, end) { break }
    if backslashes_before(text, end) == depth { return end + 1 }
  }

  at + 1
}

fn plain_quote(text: [u8], from: Int) -> Int? {
  for at in from..text.size {
    if text[at] == '"' and not is_escaped(text, at) { return at }
  }

  none
}

fn is_escaped(text: [u8], at: Int) -> Bool { backslashes_before(text, at) % 2 == 1 }

fn backslashes_before(text: [u8], at: Int) -> Int {
  at - run_start(text, 0, at, byte => byte == '\\')
}
