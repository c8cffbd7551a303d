// What ends a bare value depends on the dialect, which has to be told from the text around it.
import ./escapes { Span }
import ./listing { Listing }
import ./naming { Candidates }
import ./quotes { quote_marks }
import ./structured
import ./words { first_line, first_word, is_phrase_byte, skip_back, spaces, starts_with_name }

pub type Dialect =
  | query       // ?user=ann&password=a%20b
  | semicolons  // Server=db;Password=a b;
  | line        // PASSWORD=a b, or db:6379,password=a b,ssl=true
  | words       // host=db password=ab, or --password=ab
  | option      // --password ab

const query_ends = ascii_set("&#\" \t\r\n")
const separators = ascii_set("&,; ")

pub fn dialect_of(text: [u8], names: Candidates, name: Span, value_start: Int) -> Dialect {
  is_tight = value_start == names.word.end + 1
  has_dollar = text[name.start..name.end].has('$')
  name_start = if has_dollar { name.start } else { names.qualified.start }
  if is_tight and text.get(name_start - 1) is some('?' | '&' | '#') { return :query }
  if text[names.qualified.start] == '-' { return :words }

  first = min(names.phrase.start, name.start)
  before = text.get(skip_back(text, 0, first, byte => spaces.has(byte)) - 1)
  line = first_line(text[after_quotes(text, value_start)..])
  if before is some('=') and names.phrase != names.word { return :words }
  if before is some(';') or continues_with_semicolon(line) { return :semicolons }

  // A form's first parameter only shows what it is by the one that follows.
  if line[line.find_in_or_end(query_ends)..].strip_prefix("&") is some(rest)
      and starts_with_name(rest.trim_start_chars("$"), is_phrase: false) {
    return :query
  }

  // A variable may be set for a command, as in "PGPASSWORD=a psql -h db".
  if line.words().any(word => word is ['-', '-' | 'a'..='z' | 'A'..='Z', ..]) { return :words }

  if name.start == first and before is none | some('\r' | '\n' | ',') { :line } else { :words }
}

fn continues_with_semicolon(line: [u8]) -> Bool {
  line.split(';')
    .list()[1..]
    .any(part => part.trim().is_empty() or starts_with_name(part.trim_start(), is_phrase: true))
}

// A value may go on after its quotes, as in a shell, but nothing inside them can end it. Nor can
// anything inside JSON's brackets.
pub fn after_quotes(text: [u8], start: Int) -> Int {
  if structured.size_of(text[start..]) is some(size) { return start + size }

  [quote, ..] = text[start..] else return start
  if not quote_marks.has(quote) { return start }

  size = first_line(text[start + 1..]).find(quote) else return start
  start + size + 2
}

pub fn value_size(text: [u8], dialect: Dialect) -> Int {
  match dialect {
    :query => text.find_in_or_end(query_ends)
    :semicolons => first_line(text.cut(';').0).trim_end().size
    :line => before_next_setting(first_line(text)).trim_end().size
    :words => before_next_setting(first_word(text)).size
    :option => first_word(text).size
  }
}

fn before_next_setting(text: [u8]) -> [u8] {
  for at, byte in text {
    if separators.has(byte) and starts_with_name(text[at + 1..], is_phrase: false) {
      return before_separator(text, at)
    }
  }

  text
}

fn before_separator(text: [u8], at: Int) -> [u8] {
  text[..at].trim_end().strip_suffix(",") else text[..at]
}

// Returns where a value ends, if the next setting has a name that only the list can tell from it.
pub fn before_long_name(text: [u8], start: Int, end: Int, listing: Listing) -> Int {
  last = end + (text[end..].find_where(byte => not is_phrase_byte(byte)) else text.size - end - 1)
  for sign in start..=last {
    if text[sign] != '=' { continue }
    for name in listing.long_names(text, sign, start) {
      if start < name.start < end and separators.has(text[name.start - 1]) {
        return start + before_separator(text[start..], name.start - 1 - start).size
      }
    }
  }

  end
}
