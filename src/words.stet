// Finds where words and lines begin and end in free text.

pub const spaces = ascii_set(" \t")
pub const blanks = ascii_set(" \t\r\n")
const line_breaks = ascii_set("\r\n")

const word_bytes =
  ascii_set_where(c => c.is_letter() or c.is_digit() or c is '_' | '.' | '-' | '%' | '[' | ']')

pub fn is_word_byte(byte: u8) -> Bool { byte >= 0x80 or word_bytes.has(byte) }

pub fn is_phrase_byte(byte: u8) -> Bool { is_word_byte(byte) or byte is ' ' | '$' }

pub fn first_line(text: [u8]) -> [u8] { text[..text.find_in_or_end(line_breaks)] }

pub fn is_line_end(text: [u8]) -> Bool { text is [] | ['\r' | '\n', ..] }

// Returns the size of the line end that the text begins with, if any.
pub fn line_end_size(text: [u8]) -> Int {
  match text {
    ['\r', '\n', ..] => 2
    ['\r' | '\n', ..] => 1
    else => 0
  }
}

pub fn without_line_end(text: [u8]) -> [u8] {
  text.strip_suffix("\r\n") else text.strip_suffix("\n") else text.strip_suffix("\r") else text
}

pub fn first_word(text: [u8]) -> [u8] { text[..text.find_in_or_end(blanks)] }

// Goes back from `end` over the bytes that are accepted, but not past `floor`.
pub fn skip_back(text: [u8], floor: Int, end: Int, accepts: fn(u8) -> Bool) -> Int {
  floor + (text[floor..end].find_last_where(byte => not accepts(byte)) else -1) + 1
}

// Returns whether the text begins with `name=value`.
pub fn starts_with_name(text: [u8], is_phrase: Bool) -> Bool {
  size = text.find_where(byte => not is_word_byte(byte) and not (is_phrase and byte == ' '))
    else return false

  // Base64 ends in equals signs that no value follows.
  size > 0 and text[size] == '=' and text.get(size + 1) is not (none | some('='))
}
