// Keeps track of the brackets that are open in one string or comment, so that a bare value doesn't
// take the marks that end it, as in `Db{password=X}`.
import ./escapes { Span }
import ./words { skip_back, spaces }

pub type Brackets {
  open: List<u8> = [],  // the bracket that would close each, with the innermost last
  at: Int = 0,          // how much of the text has been passed
}

pub fn Brackets.new() -> Brackets { Brackets {} }

table closer_of(byte: u8) -> u8? {
  '('  => ')'
  '['  => ']'
  '{'  => '}'
  else => none
}

fn is_closer(byte: u8) -> Bool { byte is ')' | ']' | '}' }

// Follows the brackets up to `end`. One that doesn't match the innermost closes nothing.
pub fn Brackets.pass_to(edit self, text: [u8], end: Int) {
  for byte in text[@at..end] {
    if closer_of(byte) is some(closer) {
      @open.push(closer)
    } else if @open.last() == byte {
      @open.pop()
    }
  }

  @at = end
}

// Passes a value, whose brackets are its own.
pub fn Brackets.skip_to(edit self, end: Int) { @at = end }

// Returns those that a passage of this size could close, for when it's read.
pub fn Brackets.for_passage(self, size: Int) -> Brackets {
  Brackets { open: @open.last_items(size + 1) }
}

// Leaves out the final brackets that close those that are open, and one comma beside them.
pub fn Brackets.trim(self, text: [u8], value: Span) -> Span {
  if @open.is_empty() { return value }

  // The comma before another setting has been left out already.
  is_before_comma = text.get(value.end) is some(',')
  shorter = if is_before_comma { value } else { without_comma(text, value) }
  end = @closers_start(text, shorter) else return shorter
  inside = Span { ..value, end: skip_back(text, value.start, end, byte => spaces.has(byte)) }
  if is_before_comma or shorter != value { inside } else { without_comma(text, inside) }
}

fn without_comma(text: [u8], value: Span) -> Span {
  bytes = text[value.start..value.end]
  Span { ..value, end: value.start + (bytes.strip_suffix(",") else bytes).size }
}

fn Brackets.closers_start(self, text: [u8], value: Span) -> Int? {
  tail = skip_back(text, value.start, value.end, byte => is_closer(byte) or spaces.has(byte))
  closers =
    List.filled_by(value.end - tail, index => tail + index).filter(at => is_closer(text[at]))
  for count in reverse 1..=min(closers.size, @open.size) {
    last = closers.last_items(count)
    if @are_closed_by(text, last) and not @is_values_own(text, value.start, last[0]) {
      return last[0]
    }
  }

  none
}

fn Brackets.are_closed_by(self, text: [u8], closers: [Int]) -> Bool {
  for index, at in closers {
    if text[at] != @open[@open.size - 1 - index] { return false }
  }

  true
}

// In `Db(password=f(x), a=1)`, the bracket after x closes the value's own. In `Db(password=f(x)`,
// it doesn't, since that would leave the outer one open.
fn Brackets.is_values_own(self, text: [u8], start: Int, at: Int) -> Bool {
  closer = text[at]
  surplus(text[start..at], closer) < 0
    and surplus(text[start..], closer) >= @open.count(open => open == closer)
}

// Returns how many more brackets of one kind the text closes than it opens.
fn surplus(text: [u8], closer: u8) -> Int {
  text.count(byte => byte == closer) - text.count(byte => closer_of(byte) == closer)
}
