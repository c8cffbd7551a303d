// Slow, obvious ways to read scrubbed settings, for the drawn tests. They share no code with the
// program.
import codec
import json

// Returns the text and all that it decodes to. Only escapes of ASCII characters are undone.
fn decodings(text: [u8]) -> List<List<u8>> {
  var all: List<List<u8>> = [copy text], next = 0
  while next < all.size {
    all.push_unique(undo(all[next], backslash_escape))
    all.push_unique(undo(all[next], percent_escape))
    next += 1
  }

  all
}

// Returns those of the secrets that the text spells.
pub fn spelled(text: [u8], secrets: [List<u8>]) -> List<Text> {
  all = decodings(text)
  secrets.filter(secret => all.any(decoded => decoded.contains(secret))).map(s => s.utf8_lossy())
}

// Returns those of the secrets that show when base64 is opened, to any depth. It opens more than
// the program has to, since it ignores overlaps, but it doesn't join lines.
pub fn in_base64(text: [u8], secrets: [List<u8>]) -> List<Text> {
  texts = decodings(text).flat_map(decoded => opened(decoded, "+/") + opened(decoded, "-_"))
  Set.of(texts).keys().flat_map(inner => spelled(inner, secrets) + in_base64(inner, secrets))
}

fn opened(text: [u8], marks: Str) -> List<List<u8>> {
  var texts = List<List<u8>>(), stretch = List<u8>()
  for at, byte in concat([text, " "]) {
    if byte.is_letter() or byte.is_digit() or marks.bytes.has(byte) {
      stretch.push(byte)
      continue
    }

    is_padded = text[at..].starts_with("=".repeat((4 - stretch.size % 4) % 4))
    if (stretch.size >= 8 or (stretch.size >= 6 and is_padded))
        and codec.from_base64(stretch) is some(inner)
        and inner.utf8() is some(decoded)
        and decoded.chars.all(char => not is_control(char)) {
      texts.push(inner)
    }

    stretch.clear()
  }

  texts
}

fn is_control(char: Char) -> Bool {
  (Int(char) < 0x20 or 0x7F <= Int(char) <= 0x9F) and char is not ('\t' | '\n' | '\r')
}

fn undo(text: [u8], read_escape: fn([u8]) -> (u8, Int)?) -> List<u8> {
  var decoded = List<u8>(), at = 0
  while at < text.size {
    (byte, size) = read_escape(text[at..]) else (text[at], 1)
    decoded.push(byte)
    at += size
  }

  decoded
}

fn backslash_escape(text: [u8]) -> (u8, Int)? {
  match text {
    ['\\', 'n', ..] => (u8('\n'), 2)
    ['\\', 't', ..] => (u8('\t'), 2)
    ['\\', 'u', '0', '0', high, low, ..] => (try ascii_code(high, low), 6)
    ['\\', mark, ..] if mark is ' '..='~' and not mark.is_letter() and not mark.is_digit() =>
      (mark, 2)
    else => none
  }
}

fn percent_escape(text: [u8]) -> (u8, Int)? {
  ['%', high, low, ..] = text else return none
  (try ascii_code(high, low), 3)
}

fn ascii_code(high: u8, low: u8) -> u8? { u8(try high.to_digit(8) * 16 + try low.to_digit(16)) }

// Returns the strings of a list that's a member of the settings.
pub fn strings_at(settings: [u8], name: Str) -> List<Text> {
  members = json.decode<Map<Text, List<Text>>>(settings)
  copy members[name]
}

test "every order of decoding is tried" {
  secrets = ["a\"\tb", "%41", "A", "z%"].map(secret => copy secret.bytes)
  expect spelled(`a%5C\u0022\tb %2541 \z %C3`, secrets) == ["a\"\tb", "%41", "A"]
}

test "base64 is opened at every depth" {
  secrets = ["z/q", "is", "no"].map(secret => copy secret.bytes)
  expect in_base64("no%20{codec.base64(codec.base64("is z%2Fq"))}", secrets) == ["z/q", "is"]
}
