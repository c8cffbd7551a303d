// Asks the list about the names that are written at one place in free text.
import ./escapes { Span }
import ./places { Places }
import ./runs { is_phrase_byte, is_word_byte, run_start, spaces }

pub data Listing { places: read Places, place: Int }

pub fn Listing.has(self, written: [u8]) -> Bool { @places.is_listed(@place, plain_name(written)) }

pub fn Listing.has_member(self, written: [u8]) -> Bool {
  name = plain_name(written)
  @places.is_listed(@place, name) or @places.is_paired(@place, name)
}

// Returns the listed name with a dollar sign or a space that ends at `end`. Several words only
// count for a rule that has a space, or `*token*` would match a whole sentence.
pub fn Listing.long_name(self, text: [u8], end: Int, floor: Int) -> Span? {
  var start = run_start(text, floor, end, byte => is_word_byte(byte) or byte == '$')
  if text[start..end].has('$') and @has(text[start..end]) { return Span { start, end } }

  most_spaces = @places.rules.most_spaces()
  if most_spaces == 0 or start == end { return none }

  first = text.skip(run_start(text, floor, end, is_phrase_byte), spaces)
  for count in 0..=most_spaces {
    if start == first { break }

    // The last try is all the words, for a rule that has a star.
    start = if count == most_spaces {
      first
    } else {
      run_start(text, first, start - 1, byte => byte != ' ')
    }

    if @places.is_listed_phrase(@place, plain_name(text[start..end])) { return Span { start, end } }
  }

  none
}

// A name may be escaped, or be an option with dashes in front.
pub fn plain_name(written: [u8]) -> List<u8> {
  name = escapes.unescape(written, :backslash)
  copy escapes.unescape(name, :percent).trim_start_chars("-")
}
