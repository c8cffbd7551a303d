// Finds the runs of base64 that hold text, however they're escaped.
import codec { Base64Options }
import ./escapes { Span, View, spells }
import ./logins
import ./words { line_end_size }

// The offsets are in the file.
pub data Run {
  span: Span,
  padding_start: Int,
  padding: Int,            // how many equals signs it has
  size: Int,               // its characters, with no escapes or line ends
  options: Base64Options,  // how to encode it again
  text: List<u8>,
  is_announced: Bool,  // as a login, by the words around it
}

const shortest_run = 8
const fewest_digits = 6  // The rest may be padding.
const standard_digits = ascii_set_where(c => c.is_letter() or c.is_digit() or c is '+' | '/')
const url_digits = ascii_set_where(c => c.is_letter() or c.is_digit() or c is '-' | '_')

// Any other would begin a control character, or a byte that can't begin one of UTF-8's characters.
const first_digits =
  ascii_set_where(c => c is 'C' | 'D' | 'I'..='Z' | 'a'..='f' | 'w'..='z' | '0'..='9')

// Returns the runs that are opened in a string, a key or a comment, in order.
pub fn runs_in(view: View) -> List<Run> {
  var found = List<Run>()
  add_runs(edit found, view)
  view.each_decoding(decoded => add_runs(edit found, decoded))
  without_overlaps(found, run => run)
}

// Returns the text of each run in a text, and of each run in those, to any depth.
pub fn texts_in(text: [u8]) -> List<List<u8>> {
  var texts = outermost_texts(text), next = 0
  while next < texts.size {
    texts += outermost_texts(texts[next])
    next += 1
  }

  texts
}

fn outermost_texts(text: [u8]) -> List<List<u8>> {
  // A view takes nine times the memory, and is only needed to undo escapes.
  found = if text.has('\\') or text.has('%') {
    runs_in(View.of_text(text))
  } else {
    without_overlaps(runs_as_written(text), run => run)
  }

  found.map(run => copy run.text)
}

// Opening the runs in the text, to any depth, shows a text that spells these bytes.
pub spec fn encodes(text: [u8], bytes: [u8]) -> Bool {
  text.size <= 1 << 48
    and texts_in(text) returns _
    and any inner in texts_in(text) { spells(inner, bytes) }
}

// Keeps the longer of two runs that overlap, or the first on a tie. The result is in order.
pub fn without_overlaps<T: Copy>(take items: List<T>, run_of: fn(T) -> read Run) -> List<T> {
  if items.size < 2 { return items }

  // Several decodings may show one run, and only some of them the words around it.
  items.sort_by(
    item => (-run_of(item).size, run_of(item).span.start, not run_of(item).is_announced)
  )
  var kept = List<T>(), taken = List<Bool>()
  first = items.map(item => run_of(item).span.start).min() else 0
  for item in take items {
    (start, end) = (run_of(item).span.start - first, run_of(item).span.end - first)
    taken.grow_to(end, false)
    if taken[start..end].has(true) { continue }
    taken[start..end].fill(true)
    kept.push(item)
  }

  kept.sorted_by(item => run_of(item).span.start)
}

fn add_runs(edit found: List<Run>, view: View) {
  for run in take runs_as_written(view.bytes) { found.push(run.in_file(view)) }

  // In a query, a plus may be the space before a run whose own pluses are escaped.
  if view.bytes.has('%') and view.bytes.has('+') {
    form = view.decode(view.whole(), :form)
    for run in take runs_of(form.bytes, standard_digits) { found.push(run.in_file(form)) }
  }
}

fn Run.in_file(take self, view: View) -> Run {
  (span, padding_start) = (view.in_file(@span), view.offset_in_file(@padding_start))
  Run { ..self, span, padding_start }
}

// These may overlap, and their offsets are in the text.
fn runs_as_written(text: [u8]) -> List<Run> {
  runs_of(text, standard_digits) + runs_of(text, url_digits)
}

fn runs_of(text: [u8], digits: AsciiSet) -> List<Run> {
  var found = List<Run>(), at = 0
  while next_stretch(text, at, digits) is some(next_start) {
    at = next_start

    // These may mark a comment in a nested document, and no text's base64 begins with them.
    start = if text[at..].starts_with("//") { at + 2 } else { at }
    first = Span { start, end: text.skip(at, digits) }
    var last = first, last_but_one = first
    while next_line(text, last, digits) is some(next) {
      last_but_one = last
      last = next
    }

    at = last.end
    if open(text, start, last.end) is some(run) {
      found.push(run)
    } else if next_line(text, first, digits) is some(second) {
      // The first line or the last may be another word, that only happens to be next to the run.
      for from in [first.start, second.start, last.start] {
        for to in [first.end, last_but_one.end, last.end] {
          if open(text, from, to) is some(run) { found.push(run) }
        }
      }
    }
  }

  found
}

// Returns the start of the next stretch of digits that's long enough for a run. It's tested from
// its end, so that most bytes of ordinary text are never looked at.
fn next_stretch(text: [u8], from: Int, digits: AsciiSet) -> Int? {
  var start = from
  loop {
    window = try text.slice(start, start + fewest_digits)
    other = window.find_last_where(byte => not digits.has(byte)) else return start
    start += other + 1
  }
}

// Returns the digits that a run goes on with, if this line of it is full.
fn next_line(text: [u8], line: Span, digits: AsciiSet) -> Span? {
  if line.end - line.start is not (64 | 76) { return none }

  start = line.end + line_end_size(text[line.end..])
  end = text.skip(start, digits)
  if start < end { Span { start, end } } else { none }
}

// Returns the run that has these digits, if it's long enough and holds text.
fn open(written: [u8], start: Int, end: Int) -> Run? {
  if end - start < fewest_digits or not first_digits.has(written[start]) { return none }

  digits = written[start..end]
  count = digits.count(byte => byte is not ('\r' | '\n'))
  needed = count.round_up(4) - count
  padded = written[end..].starts_with("===".bytes[..needed])
  padding = if padded { needed } else { 0 }
  if count + padding < shortest_run { return none }

  text = try codec.from_base64(digits)
  if not is_text(text) { return none }

  span = Span { start, end: end + padding }
  Run {
    span,
    padding_start: end,
    padding,
    size: count + padding,
    options: Base64Options { url: digits.has('-') or digits.has('_'), padded },
    text,
    is_announced: logins.is_announced(written, span),
  }
}

fn is_text(bytes: [u8]) -> Bool {
  text = bytes.utf8() else return false
  text.chars.all(char => char is '\t' | '\n' | '\r' | ' '..='~' or Int(char) >= 0xA0)
}
