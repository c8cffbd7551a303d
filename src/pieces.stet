// Takes the settings apart into the pieces of text that can hold a secret, and says which are one.
import ./escapes { Escaping, Span, View }
import ./jsonc { Token }
import ./places { Places }
import ./sensitive { Rules }

pub data Piece {
  view: View,
  place: Int,
  is_secret: Bool = false,
  is_number: Bool = false,

  // The indexes of the pieces inside this one, which are in the file's order.
  inner: Span = Span { start: 0, end: 0 },
}

pub fn Piece.span(self) -> Span { @view.in_file(@view.whole()) }

// The first piece is the whole file, and each of the others comes after the one that holds it.
pub data Outline { pieces: List<Piece>, places: Places }

pub fn outline(settings: [u8], take rules: Rules) -> Outline {
  var all_places = Places.new(rules)
  var file = Piece { view: View.of_file(settings), place: places.top }
  inner = document_pieces(file, jsonc.read_document(settings), edit all_places)
  file.inner = Span { start: 1, end: 1 + inner.size }
  Outline { pieces: [file] + inner, places: all_places }
}

// An object or a list that's being read. `member` is the place of an object's latest key.
data Container { place: Int, member: Int? = none, items: Int = 0 }

fn document_pieces(document: Piece, tokens: [Token], edit all_places: Places) -> List<Piece> {
  var pieces = List<Piece>(), open = List<Container>()
  for token in tokens {
    span = Span { start: token.start, end: token.end }
    around = open.last()?.place else document.place
    match token.kind {
      :close => open.pop()
      :comment => pieces.push(document.cut_out(span, :verbatim, around))
      :key => {
        var key = document.cut_out(span, :backslash, around)
        key.place = all_places.add(around, :name(key.span()), key.view.bytes)
        open[open.size - 1].member = key.place
        pieces.push(key)
      }
      :open_object | :open_list => {
        place = next_value_place(edit open, edit all_places) else around
        open.push(Container { place })
      }
      :string | :number => {
        place = next_value_place(edit open, edit all_places) else around
        var value = document.cut_out(span, :backslash, place)
        value.is_secret = all_places.is_sensitive(place) and span.start < span.end
        value.is_number = token.kind is :number
        pieces.push(value)
      }
      :literal => _ = next_value_place(edit open, edit all_places)
    }
  }

  pieces
}

// Returns none for the value that's the whole document.
fn next_value_place(edit open: List<Container>, edit all_places: Places) -> Int? {
  if open.is_empty() { return none }
  edit container = open[open.size - 1]
  if container.member is some(member) { return member }

  index = container.items
  container.items += 1
  all_places.add(container.place, :index(index), "{index}")
}

fn Piece.cut_out(self, span: Span, escaping: Escaping, place: Int) -> Piece {
  Piece { view: @view.decode(span, escaping), place }
}

// Returns the index of the innermost piece that holds all of a span, starting from one that does.
pub fn Outline.innermost(self, holder: Int, span: Span) -> Int {
  var index = holder
  loop {
    range = @pieces[index].inner
    inner = @pieces[range.start..range.end]
    before = inner.partition_point(piece => piece.span().start <= span.start)
    if before == 0 or not inner[before - 1].span().covers(span) { return index }
    index = range.start + before - 1
  }
}
