// Asks the list about the names that are written at one place in free text.
import ./escapes
import ./places { Places }

pub data Listing { places: read Places, place: Int }

pub fn Listing.has(self, written: [u8]) -> Bool { @places.is_listed(@place, plain_name(written)) }

pub fn Listing.has_member(self, written: [u8]) -> Bool {
  name = plain_name(written)
  @places.is_listed(@place, name) or @places.is_paired(@place, name)
}

// A name may be escaped, or be an option with dashes in front.
pub fn plain_name(written: [u8]) -> List<u8> {
  name = escapes.unescape(written, :backslash)
  copy escapes.unescape(name, :percent).trim_start_chars("-")
}
