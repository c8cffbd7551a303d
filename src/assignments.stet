// Reads a `name=value` setting. What ends the value depends on the dialect, which has to be told
// from the text around it.
import ./escapes { Escaping, Span }
import ./fields { Field, Kind }
import ./quotes
import ./runs { first_line, first_word, is_word_byte, run_start, spaces, starts_with_name }

type Dialect =
  | query       // ?user=ann&password=a%20b
  | semicolons  // Server=db;Password=a b;
  | line        // PASSWORD=a b, or db:6379,password=a b,ssl=true
  | words       // host=db password=ab, or --password=ab

const query_ends = ascii_set("&#\" \t\r\n")

// A name may be several words, as "Shared Access Key" is, or those may just come before it.
data Candidates { phrase: Span, word: Span }

// Returns the setting whose equals sign is at `at`, if it's a secret or is quoted. Any other value
// is left for the caller to search. Nothing before `floor` is taken.
pub fn assignment_at(text: [u8], at: Int, floor: Int, is_listed: fn(Span) -> Bool) -> Field? {
  if text[at..].starts_with("== ") { return none }

  names = try names_before(text, at, floor)
  name = if is_listed(names.phrase) { names.phrase } else { names.word }
  start = text.skip(at + 1, spaces)
  kind = kind_of(text[names.word.start..names.word.end], () => dialect_of(text, names, name, start))
  is_secret = kind is :password or is_listed(name)
  opener = try text.get(start)
  if is_overescaped(text[start..]) { return none }

  if opener is '"' | '\'' or (opener == '{' and is_secret) {
    // A shell's single quotes have no escapes. For a secret it's safe to assume that they do,
    // because its copies are found whether or not they're escaped.
    quoted = quotes.read_quoted(
      text,
      start,
      () => (is_secret or opener == '"')
        and dialect_of(text, names, name, start) is not :semicolons,
    )
    if quoted is some(found) {
      return Field { name: :written(name), value: found.value, escaping: found.escaping, kind }
    }
  }

  if not is_secret { return none }

  // A quote that's never closed is what's left of a text that was cut short.
  is_cut_short = opener is '"' | '\'' and not text[start + 1..].has(opener)
  dialect: Dialect = if is_cut_short { :line } else { dialect_of(text, names, name, start) }
  if start > at + 1 and starts_with_name(text[start..], is_phrase: false) { return none }

  value = Span { start, end: start + value_size(text[start..], dialect) }
  Field {
    name: :written(name),
    value,
    escaping: if dialect is :query { :form } else { :verbatim },
    kind,
  }
}

// A value in escaped quotes is read once the passage around it has been unescaped.
fn is_overescaped(value: [u8]) -> Bool {
  after = value.trim_start_chars(`\`)
  (value.size - after.size) % 2 == 1 and after.starts_with("\"") and after.contains(`\"`)
}

fn names_before(text: [u8], at: Int, floor: Int) -> Candidates? {
  end = run_start(text, floor, at, byte => spaces.has(byte))
  word = Span { start: run_start(text, floor, end, is_word_byte), end }
  if word.start == end { return none }

  start = run_start(text, floor, end, byte => is_word_byte(byte) or byte == ' ')
  Candidates { phrase: Span { start: text.skip(start, spaces), end }, word }
}

// Outside a list with semicolons, PWD is a shell's working folder.
fn kind_of(word: [u8], dialect: fn() -> Dialect) -> Kind {
  is_password = word.ends_with_no_case_ascii("password")
    or (word.equals_no_case_ascii("pwd") and dialect() is :semicolons | :query)
  if is_password { :password } else { :setting }
}

fn dialect_of(text: [u8], names: Candidates, name: Span, value_start: Int) -> Dialect {
  is_tight = value_start == names.word.end + 1
  if is_tight and text.get(names.word.start - 1) is some('?' | '&' | '#') { return :query }
  if text[names.word.start] == '-' { return :words }

  before = text.get(run_start(text, 0, names.phrase.start, byte => spaces.has(byte)) - 1)
  line = first_line(text[value_start..])
  if before is some('=') and names.phrase != names.word { return :words }
  if before is some(';') or continues_with_semicolon(line) { return :semicolons }

  // A form's first parameter only shows what it is by the one that follows.
  if line[line.find_in_or_end(query_ends)..].strip_prefix("&") is some(rest)
      and starts_with_name(rest, is_phrase: false) {
    return :query
  }

  // A variable may be set for a command, as in "PGPASSWORD=a psql -h db".
  if line.words().any(word => word is ['-', '-' | 'a'..='z' | 'A'..='Z', ..]) { return :words }

  if name == names.phrase and before is none | some('\r' | '\n' | ',') { :line } else { :words }
}

fn continues_with_semicolon(line: [u8]) -> Bool {
  line.split(';')
    .list()[1..]
    .any(part => part.trim().is_empty() or starts_with_name(part.trim_start(), is_phrase: true))
}

fn value_size(text: [u8], dialect: Dialect) -> Int {
  match dialect {
    :query => text.find_in_or_end(query_ends)
    :semicolons => first_line(text.cut(';').0).trim_end().size
    :line => before_next_setting(first_line(text)).trim_end().size
    :words => before_next_setting(first_word(text)).size
  }
}

fn before_next_setting(text: [u8]) -> [u8] {
  for at, byte in text {
    if byte is '&' | ',' | ';' | ' ' and starts_with_name(text[at + 1..], is_phrase: false) {
      return text[..at].trim_end().strip_suffix(",") else text[..at]
    }
  }

  text
}
