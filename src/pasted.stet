// Text that's pasted from a log may still have JSON's escapes, as in `pg:\/\/ann:pw@db`. It's read
// as one piece that has those undone.
import ./escapes
import ./last_backslash { is_escaping_of }
import ./members
import ./pieces { Piece }
import ./structured

// Returns the holder without its escapes, if it has any. `found` is what was read with them left
// in.
pub fn undo(holder: Piece, found: [Piece]) -> Piece? {
  kept = found.filter_map(piece => if has_own_escapes(piece) {
    holder.view.from_file(piece.span())
  } else {
    none
  })

  loose = escapes.gaps(holder.view.whole(), kept)
  if not loose.any(span => escapes.has_escaped_mark(holder.view.bytes[span.start..span.end])) {
    return none
  }

  escaping = escapes.Escaping.pasted(
    loose.any(span => holder.view.bytes[span.start..span.end].contains(`\u0022`))
  )
  Piece {
    view: holder.view.decode_parts(loose, escaping),
    escaping,
    place: holder.place,
    role: holder.role,
    brackets: holder.brackets,
  }
}

// An escape in quotes or in a document belongs to that, and undoing it here could end it early.
fn has_own_escapes(piece: Piece) -> Bool {
  text = piece.view.bytes
  match piece.escaping {
    :backslash => true
    :doubled(quote) => not piece.is_secret or text.lower_ascii().contains("\\u00{quote.hex(2)}")
    :verbatim | :form if piece.is_secret => structured.is_whole(text)
    :verbatim => members.valid_size(text) == text.size
    else => false
  }
}

// A password may just look as if it has an escape. It's taken as it's written if that's a secret
// elsewhere, or if its other backslashes aren't JSON's, since its copies would then be missed.
pub fn restore_secrets(edit all: List<Piece>) {
  if not all.any(piece => piece.is_pasted()) { return }

  var known = Set<List<u8>>()
  for piece in all {
    if piece.is_secret { known.add(piece.view.bytes) }
  }

  for index in 0..all.size {
    piece = all[index]
    if not piece.is_secret
        or piece.escaping is :backslash | :base64
        or not all[piece.holder].is_pasted() {
      continue
    }

    text = all[pieces.written_holder(all, index)].view
    written = text.decode(text.from_file(piece.span()), piece.escaping)
    if known.has(written.bytes) or not is_escaping_of(written.bytes, piece.view.bytes) {
      all[index].view = written
    }
  }
}
