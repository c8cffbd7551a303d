// Takes the settings apart into pieces, from the outside in, and says which of them are secrets.
import ./base64 { Run }
import ./blocks
import ./document_walk
import ./escapes { Span, View }
import ./jsonc { Token }
import ./nesting { Nesting }
import ./opened_runs
import ./pairs
import ./pasted
import ./pieces { Outline, Piece, file, written_holder }
import ./places { Pairs, Places }
import ./sensitive { Rules }
import ./text_walk

// `exposed` has runs to open besides those that the text has as it's written. Each list of them may
// lie in the texts that are opened before it.
pub fn outline(settings: [u8], take rules: Rules, exposed: [List<Run>] = []) -> Outline {
  claim if succeeds { identical(result.places.rules, old rules) }

  // A pair's value may come before its name, and how it's read depends on whether it's sensitive.
  // So the settings are read again whenever more pairs are known.
  var known: Pairs = Map()
  loop {
    found = read_pieces(settings, rules, known, exposed)
    count = known.size
    pairs.add_found(edit known, found)
    if known.size == count { return found }
  }
}

fn read_pieces(settings: [u8], rules: Rules, known: Pairs, exposed: [List<Run>]) -> Outline {
  claim if succeeds { identical(result.places.rules, rules) }

  var found = Outline {
    pieces: [Piece { view: View.of_text(settings), escaping: :verbatim, place: places.top }],
    places: Places.new(rules, known),
  }

  // Each round reads the texts of the runs that the one before it found.
  var index = file, next_exposed = 0, nesting = Nesting.new(places.top)
  while index < found.pieces.size {
    first = index
    while index < found.pieces.size {
      if not found.pieces[index].is_pasted() {
        open_piece(edit found.pieces, index, edit nesting, edit found.places)
      }

      index += 1
    }

    blocks.add_unindented(edit found.pieces, first)
    index = found.pieces.size

    var inner = opened_runs.runs_from(found, first)
    if inner.is_empty() and exposed.get(next_exposed) is some(more) {
      inner = more
      next_exposed += 1
    }

    opened_runs.open(edit found, inner, first)
  }

  pasted.restore_secrets(edit found.pieces)
  found
}

// Adds the pieces inside this one. A pasted one is opened at once, since it's the same text and may
// be one of a series of comments.
fn open_piece(
  edit pieces: List<Piece>,
  first: Int,
  edit nesting: Nesting,
  edit all_places: Places,
) {
  is_secret = pieces[first].is_secret
  if is_secret { all_places.enter_secret(pieces[first].place) }
  start_piece(edit nesting, pieces[first], edit all_places)
  var index = first
  loop {
    if document_tokens(pieces, index, nesting) is some(tokens) {
      place = nesting.pass_value(edit all_places)
      pieces[index].is_document = true
      inner = document_walk.pieces_in(pieces[index], place, tokens, edit all_places)
      return add_inner(edit pieces, index, inner)
    }

    if is_deep_in_secrets(pieces, first) { return }

    inner = read_text(pieces[index], is_secret, edit nesting, edit all_places)
    is_pasted = inner is [only] and only.is_pasted()
    add_inner(edit pieces, index, inner)
    if not is_pasted { return }
    index = pieces.size - 1
  }
}

// Returns the pieces in free text or, if it has pasted escapes, one piece that has those undone.
fn read_text(
  holder: Piece,
  is_secret: Bool,
  edit nesting: Nesting,
  edit all_places: Places,
) -> List<Piece> {
  if not escapes.has_escaped_mark(holder.view.bytes) {
    return text_walk.pieces_in(holder, is_secret, edit nesting, edit all_places)
  }

  // An escape in a quoted value has to be left for that value, and only reading the text shows
  // where those are. If other escapes remain, this reading was just a trial. The text will be read
  // again without them, so `nesting` goes back, or it would pass each bracket and comma twice.
  before = copy nesting
  as_written = text_walk.pieces_in(holder, is_secret, edit nesting, edit all_places)
  unescaped = pasted.undo(holder, as_written) else return as_written
  nesting = before
  [unescaped]
}

fn add_inner(edit pieces: List<Piece>, holder: Int, take inner: List<Piece>) {
  pieces[holder].inner = Span { start: pieces.size, end: pieces.size + inner.size }
  for piece in take inner { pieces.push(Piece { ..piece, holder }) }
}

// Comments in a series are neighboring pieces, so `nesting` is where the last one left off.
fn start_piece(edit nesting: Nesting, piece: Piece, edit all_places: Places) {
  match piece.lead {
    :nothing => nesting = Nesting.new(piece.add_inside(piece.place, edit all_places))
    :comment => nesting.pass_line_break()
    :items(count, flag) =>
      nesting = Nesting.in_list(piece.add_inside(piece.place, edit all_places), count, flag)
  }
}

// In "token=token=token=…", each value would be another secret, and nearly as long as the last. So
// a bare value isn't opened if it's a secret, inside a secret, inside a secret.
fn is_deep_in_secrets(pieces: [Piece], index: Int) -> Bool {
  piece = pieces[index]
  holder = written_holder(pieces, index)
  piece.escaping is :verbatim | :form
    and piece.is_secret
    and pieces[holder].is_secret
    and pieces[written_holder(pieces, holder)].is_secret
}

// Returns none if the piece isn't a JSON document, though the file itself has to be one. A lone
// number doesn't count as one, and nor does a lone string that's the item after an option.
fn document_tokens(pieces: [Piece], index: Int, nesting: Nesting) -> List<Token>? {
  text = pieces[index].view.bytes
  if index == file { return jsonc.read_document(text) }

  tokens = jsonc.read_document(text) catch jsonc.SyntaxError(_) { return none }
  is_document =
    tokens.any(token => token.kind is :close or (token.kind is :string and nesting.flag() is none))
  if is_document { tokens } else { none }
}
