// Checks commented JSON and says where its tokens are. It builds no values, because the scrubber
// edits the text in place. Comments and trailing commas are allowed, and a key may be repeated.

pub type Kind = open_object | open_list | close | key | string | number | literal | comment

// The range leaves out a string's quotes and a comment's markers.
pub data Token { kind: Kind, start: Int, end: Int }

// The messages are fixed, so that an error can't quote a secret.
pub table Problem   | message: Str {
  expected_value    | "expected a value"
  expected_key      | "expected a key in double quotes"
  expected_colon    | "expected a colon"
  expected_comma    | "expected a comma or a closing bracket"
  expected_end      | "expected the end of the file"
  bad_number        | "this isn't a valid number"
  bad_escape        | "this isn't a valid escape"
  control_character | "a string can't contain a line break or another control character"
  unclosed_string   | "this string is never closed"
  unclosed_comment  | "this comment is never closed"
}

pub data SyntaxError { problem: Problem, offset: Int }

type Container = object | list
type Reader { text: [u8], at: Int, tokens: List<Token> = [] }

const blanks = ascii_set(" \t\r\n")
const line_breaks = ascii_set("\r\n")
const digits = ascii_set("0123456789")
const byte_order_mark: [u8; 3] = [0xEF, 0xBB, 0xBF]

// Reads a text that holds exactly one value.
pub fn read_document(text: [u8]) -> List<Token> {
  var reader = Reader { text, at: if text.starts_with(byte_order_mark) { 3 } else { 0 } }
  reader.read_value()
  reader.skip_to_token()
  if reader.at < text.size { fail reader.error(:expected_end) }
  reader.tokens
}

// Returns the size of the value that a text begins with.
pub fn value_size(text: [u8]) -> Int {
  var reader = Reader { text, at: 0 }
  reader.read_value()
  reader.at
}

// This keeps its own stack, so that nesting has no limit.
fn Reader.read_value(edit self) {
  var open = List<Container>()
  loop {
    @skip_to_token()
    if @eat_token("\{", :open_object) {
      open.push(:object)
    } else if @eat_token("[", :open_list) {
      open.push(:list)
    } else {
      @read_scalar()
      if open.is_empty() { return }
      @read_separator()
    }

    @skip_to_token()
    while @eat_token(if open.last() is some(:object) { "}" } else { "]" }, :close) {
      open.pop()
      if open.is_empty() { return }
      @read_separator()
      @skip_to_token()
    }

    if @is_at_closer() { fail @error(:expected_comma) }
    if open.last() is some(:object) { @read_key() }
  }
}

// Reads the comma after an item, which only the last item may leave out.
fn Reader.read_separator(edit self) {
  @skip_to_token()
  if not @eat(",") and not @is_at_closer() { fail @error(:expected_comma) }
}

fn Reader.read_key(edit self) {
  if not @eat("\"") { fail @error(:expected_key) }
  @read_string(:key)
  @skip_to_token()
  if not @eat(":") { fail @error(:expected_colon) }
}

fn Reader.read_scalar(edit self) {
  if @eat("\"") { return @read_string(:string) }
  if @text.get(@at) is some('-' | '0'..='9') { return @read_number() }
  for literal in ["true", "false", "null"] {
    if @eat_token(literal, :literal) { return }
  }

  fail @error(:expected_value)
}

// Starts just after the opening quote.
fn Reader.read_string(edit self, kind: Kind) {
  start = @at
  loop {
    byte = @text.get(@at) else fail SyntaxError { problem: :unclosed_string, offset: start - 1 }
    if byte == '"' { break }
    if byte < ' ' { fail @error(:control_character) }
    @at += if byte == '\\' { escape_size(@text[@at..]) else fail @error(:bad_escape) } else { 1 }
  }

  @tokens.push(Token { kind, start, end: @at })
  @at += 1
}

fn escape_size(text: [u8]) -> Int? {
  match try text.get(1) {
    '"' | '\\' | '/' | 'b' | 'f' | 'n' | 'r' | 't' => 2
    'u' if text.slice(2, 6)?.parse_digits(16) is not none => 6
    else => none
  }
}

fn Reader.read_number(edit self) {
  start = @at
  _ = @eat("-")
  if not @eat("0") { @read_digits() }
  if @eat(".") { @read_digits() }
  if @eat("e") or @eat("E") {
    _ = @eat("+") or @eat("-")
    @read_digits()
  }

  @tokens.push(Token { kind: :number, start, end: @at })
}

fn Reader.read_digits(edit self) {
  end = @text.skip(@at, digits)
  if end == @at { fail @error(:bad_number) }
  @at = end
}

// Skips blanks, and records any comments among them.
fn Reader.skip_to_token(edit self) {
  loop {
    @at = @text.skip(@at, blanks)
    if @eat("//") {
      @read_comment(@text[@at..].find_in_or_end(line_breaks))
    } else if @eat("/*") {
      size = @text[@at..].find_bytes("*/")
        else fail SyntaxError { problem: :unclosed_comment, offset: @at - 2 }
      @read_comment(size)
      @at += 2
    } else {
      return
    }
  }
}

fn Reader.read_comment(edit self, size: Int) {
  @tokens.push(Token { kind: :comment, start: @at, end: @at + size })
  @at += size
}

fn Reader.eat(edit self, word: Str) -> Bool {
  if not @text[@at..].starts_with(word) { return false }
  @at += word.size
  true
}

fn Reader.eat_token(edit self, word: Str, kind: Kind) -> Bool {
  if not @eat(word) { return false }
  @tokens.push(Token { kind, start: @at - word.size, end: @at })
  true
}

fn Reader.is_at_closer(self) -> Bool { @text.get(@at) is some('}' | ']') }

fn Reader.error(self, problem: Problem) -> SyntaxError { SyntaxError { problem, offset: @at } }
