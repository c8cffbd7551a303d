// Finds the runs of base64 that hold text, however they're escaped.
import codec { Base64Options }
import ./escapes { Span, View, spells }
import ./logins
import ./runs { line_end_size }

// The offsets are in the file.
pub data Run {
  span: Span,
  padding_start: Int,
  padding: Int,            // how many equals signs it has
  size: Int,               // its characters, with no escapes or line ends
  options: Base64Options,  // how to encode it again
  text: List<u8>,
  is_announced: Bool,  // as a login, by the words around it
}

const shortest_run = 8
const longest_padding = 2
const standard_digits = ascii_set_where(c => c.is_letter() or c.is_digit() or c is '+' | '/')
const url_digits = ascii_set_where(c => c.is_letter() or c.is_digit() or c is '-' | '_')

// Returns the runs that are opened in a string, a key or a comment, in order.
pub fn runs_in(view: View) -> List<Run> {
  var found = List<Run>()
  add_runs(edit found, view)
  view.each_decoding(decoded => add_runs(edit found, decoded))
  without_overlaps(found, run => run)
}

// Returns the text of each run in a text, and of each run in those, to any depth.
pub fn texts_in(text: [u8]) -> List<List<u8>> {
  var texts = runs_in(View.of_file(text)).map(run => copy run.text), next = 0
  while next < texts.size {
    texts += runs_in(View.of_file(texts[next])).map(run => copy run.text)
    next += 1
  }

  texts
}

// Opening the runs in the text, to any depth, shows a text that spells these bytes.
pub spec fn encodes(text: [u8], bytes: [u8]) -> Bool {
  text.size <= 1 << 48
    and texts_in(text) returns _
    and any inner in texts_in(text) { spells(inner, bytes) }
}

// Keeps the longer of two runs that overlap, or the first on a tie. The result is in order.
pub fn without_overlaps<T: Copy>(take items: List<T>, run_of: fn(T) -> read Run) -> List<T> {
  if items.size < 2 { return items }

  // Several decodings may show one run, and only some of them the words around it.
  items.sort_by(
    item => (-run_of(item).size, run_of(item).span.start, not run_of(item).is_announced)
  )
  var kept = List<T>(), taken = List<Bool>()
  first = items.map(item => run_of(item).span.start).min() else 0
  for item in take items {
    (start, end) = (run_of(item).span.start - first, run_of(item).span.end - first)
    taken.grow_to(end, false)
    if taken[start..end].has(true) { continue }
    taken[start..end].fill(true)
    kept.push(item)
  }

  kept.sorted_by(item => run_of(item).span.start)
}

fn add_runs(edit found: List<Run>, view: View) {
  add_runs_of(edit found, view, standard_digits)
  add_runs_of(edit found, view, url_digits)

  // In a query, a plus may be the space before a run whose own pluses are escaped.
  if view.bytes.has('%') and view.bytes.has('+') {
    add_runs_of(edit found, view.decode(view.whole(), :form), standard_digits)
  }
}

fn add_runs_of(edit found: List<Run>, view: View, digits: AsciiSet) {
  text = view.bytes
  var at = 0
  while text[at..].find_in(digits) is some(skipped) {
    at += skipped

    // These may mark a comment in a nested document, and no text's base64 begins with them.
    start = if text[at..].starts_with("//") { at + 2 } else { at }
    first = Span { start, end: text.skip(at, digits) }
    var last = first, last_but_one = first
    while next_line(text, last, digits) is some(next) {
      last_but_one = last
      last = next
    }

    at = last.end
    if open(view, start, last.end) is some(run) {
      found.push(run)
    } else if next_line(text, first, digits) is some(second) {
      // The first line or the last may be another word, that only happens to be next to the run.
      for from in [first.start, second.start, last.start] {
        for to in [first.end, last_but_one.end, last.end] {
          if open(view, from, to) is some(run) { found.push(run) }
        }
      }
    }
  }
}

// Returns the digits that a run goes on with, if this line of it is full.
fn next_line(text: [u8], line: Span, digits: AsciiSet) -> Span? {
  if line.end - line.start is not (64 | 76) { return none }

  start = line.end + line_end_size(text[line.end..])
  end = text.skip(start, digits)
  if start < end { Span { start, end } } else { none }
}

// Returns the run that has these digits, if it's long enough and holds text.
fn open(view: View, start: Int, end: Int) -> Run? {
  if end - start < shortest_run - longest_padding { return none }

  digits = view.bytes[start..end]
  count = digits.count(byte => byte is not ('\r' | '\n'))
  needed = count.round_up(4) - count
  padded = view.bytes[end..].starts_with("===".bytes[..needed])
  padding = if padded { needed } else { 0 }
  if count + padding < shortest_run { return none }

  text = try codec.from_base64(digits)
  if not is_text(text) { return none }

  span = Span { start, end: end + padding }
  Run {
    span: view.in_file(span),
    padding_start: view.offset_in_file(end),
    padding,
    size: count + padding,
    options: Base64Options { url: digits.has('-') or digits.has('_'), padded },
    text,
    is_announced: logins.is_announced(view.bytes, span),
  }
}

fn is_text(bytes: [u8]) -> Bool {
  text = bytes.utf8() else return false
  text.chars.all(char => char is '\t' | '\n' | '\r' | ' '..='~' or Int(char) >= 0xA0)
}
