// Finds the objects that pair a sensitive or excepted name with a value, as
// {"name": "TOKEN", "value": "X"} does.
import ./escapes { Span }
import ./listing { Listing }
import ./naming
import ./pieces { Outline }
import ./places { Pairs }

// Adds those that the outline shows to `known`.
pub fn add_found(edit known: Pairs, outline: Outline) {
  var names = List<(Int, Int)>(), values = Map<Int, Int>()
  for index, piece in outline.pieces {
    (half, object) = outline.places.half_at(piece.place, piece.span()) else continue
    if half is :value {
      values[object] = index
    } else if not piece.is_number and not piece.is_document {
      names.push((object, index))
    }
  }

  for (object, index) in names {
    text = outline.pieces[index].view.bytes
    value: [u8] = if values.get(object) is some(found) {
      outline.pieces[found].view.bytes
    } else {
      []
    }

    listing = Listing { places: outline.places, place: object }
    (_, label) =
      naming.label_in(text, Span { start: 0, end: text.size }, value, listing) else continue
    offset = outline.places.offset_of(object) else continue
    known[offset] = if known.get(offset) is some(other) { label.besides(other) } else { label }
  }
}
