// Looks for fields in text that isn't a JSON document. It may be a connection string, or it may be
// a command line or a comment that has one somewhere inside it.
import ./addresses
import ./fields { Field }

// Returns fields that are in order and don't overlap.
pub fn find_fields(text: [u8]) -> List<Field> {
  var found = List<Field>(), at = 0
  while at < text.size {
    floor = found.last()?.value.end else 0
    if text[at] is ':' | '@' { found += addresses.credentials_at(text, at, floor) }
    at = max(at + 1, found.last()?.value.end else 0)
  }

  found
}
