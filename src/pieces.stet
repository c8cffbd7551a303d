// A piece is a part of the settings that can hold a secret, with its escapes undone. An outline has
// all of them, and says which holds which. reading.stet makes it.
import ./brackets { Brackets }
import ./escapes { Escaping, Span, View }
import ./fields { Field }
import ./listing { Listing, plain_name }
import ./nesting { Nesting }
import ./opened_runs { Opened }
import ./options { Flag }
import ./places { Places }
import ./words { without_line_end }

// What a piece is part of, and how the report relates that to its path.
pub table Role | preposition: Str  | in_base64: Str {
  value        | "at"              | "in base64 at"
  key          | "in the key"      | "in the key in base64 at"
  comment      | "in a comment at" | "in a comment in base64 at"
}

// What a comment goes on from. A block that's commented out may be a series of comments.
pub type Lead =
  | nothing
  | comment
  // this many, of the list that it's in, and the last if it's an option
  | items(Int, Frozen<Flag>?)

pub data Piece {
  view: View,
  escaping: Escaping,  // what was undone to get this piece from the one that holds it
  place: Int,
  role: Role = :value,
  lead: Lead = :nothing,
  brackets: Frozen<Brackets>? = none,  // those around it, if it's a passage with no quotes
  indentation: Int = 0,                // of its first line, if it's a YAML block
  is_document: Bool = false,
  is_secret: Bool = false,
  is_number: Bool = false,

  // The indexes of the piece that holds this one, and of those inside it, in the file's order.
  // The text of a run of base64 isn't among its holder's inner pieces, and nor are a login's parts
  // or a block without its indentation.
  holder: Int = file,
  inner: Span = Span { start: 0, end: 0 },
}

pub fn Piece.span(self) -> Span { @view.in_file(@view.whole()) }

// A value that's just one run of base64 may have a line end after it.
pub fn Piece.value_span(self) -> Span {
  @view.in_file(Span { start: 0, end: without_line_end(@view.bytes).size })
}

pub fn Piece.is_pasted(self) -> Bool { @escaping is :pasted(_) }

// Returns whether no other piece of the file, or of a run's text, has this one's bytes in it.
pub fn Piece.is_outermost(self) -> Bool { @holder == file or @escaping is :base64 }

// This is `span` for claims.
pub spec fn Piece.extent(self) -> Span { @view.extent() }

// The index of the piece that's the whole file.
pub const file = 0

// Each piece comes after the one that holds it.
pub data Outline { pieces: List<Piece>, places: Places, runs: List<Opened> = [] }

// Returns the index of the piece that holds this one, as that's written.
pub fn written_holder(pieces: [Piece], index: Int) -> Int {
  var holder = pieces[index].holder
  while pieces[holder].is_pasted() { holder = pieces[holder].holder }
  holder
}

// Adds the place of the piece's own text. That's known by the byte before it, since its first may
// open an object.
pub fn Piece.add_inside(self, outer: Int, edit all_places: Places) -> Int {
  may_have_members = @role is :comment or @view.bytes.has(':') or @view.bytes.has('\\')
  if may_have_members { all_places.add_text(outer, @span().start - 1) } else { outer }
}

// An item may follow an option, which is `flag`, and may be the option that the next item follows.
pub fn Piece.pass_as_item(edit self, flag: Flag?, edit nesting: Nesting, edit all_places: Places) {
  if flag is some(option) { @follow(option, edit all_places) }

  listing = Listing { places: all_places, place: @place }
  if options.flag_in(@view.bytes, listing) is some(option) { nesting.pass_flag(option) }
}

// Gives the item after an option that one's name, unless it's another option.
fn Piece.follow(edit self, flag: Flag, edit all_places: Places) {
  if @view.bytes.starts_with("-") and not @is_number { return }

  label = flag.label_for(@view.bytes, Listing { places: all_places, place: flag.place }) else return
  all_places.select(@place, flag.place, label)
  @is_secret = all_places.is_sensitive(@place) and not @view.bytes.is_empty()
}

// Adds the place of a field of this piece. `outer` is the place that its name is in, or else the
// place of the value that it is.
pub fn Piece.add_place(self, field: Field, outer: Int, edit all_places: Places) -> Int {
  (step, name): (places.Step, List<u8>) = match field.name {
    :written(span) => (:name(@view.in_file(span)), plain_name(@view.bytes[span.start..span.end]))
    :implied(word) => (:implied(word), copy word.bytes)
    :awaited => return outer
    :unnamed => return all_places.add_passage(outer)
  }

  if field.kind is :secret | :setting {
    all_places.add_setting(outer, step, name)
  } else {
    all_places.add_member(outer, step, name)
  }
}

pub fn Piece.field_piece(self, field: Field, place: Int, all_places: Places) -> Piece {
  var piece = @cut_out(field.value, field.escaping, place)
  piece.is_number = field.kind is :number
  if field.kind is :block(indentation) { piece.indentation = indentation }
  piece.is_secret = not piece.view.bytes.is_empty() and match field.kind {
    :secret => true
    :setting | :member | :number | :block(_) => all_places.is_sensitive(place)
    :container | :no_secret | :key | :excepted => false
  }

  piece
}

pub fn Piece.cut_out(self, span: Span, escaping: Escaping, place: Int) -> Piece {
  Piece { view: @view.decode(span, escaping), escaping, place, role: @role }
}

// Returns the index of the innermost piece that holds all of a span, starting from one that does.
pub fn Outline.innermost(self, holder: Int, span: Span) -> Int {
  var index = holder
  loop {
    range = @pieces[index].inner
    inner = @pieces[range.start..range.end]
    before = inner.partition_point(piece => piece.span().start <= span.start)
    if before == 0 or not inner[before - 1].span().covers(span) { return index }
    index = range.start + before - 1
  }
}

// Returns how the file has to spell a quote for it to be one in this piece's text.
pub fn Outline.quote_in(self, piece: Int) -> Text {
  var quote = "\"", index = piece
  while index != file and @pieces[index].escaping is not :base64 {
    quote = escapes.escape_quote(quote, @pieces[index].escaping)
    index = @pieces[index].holder
  }

  quote
}

// Adds the parts of the last piece. It's still read as any other text is, so they may overlap
// what's found there.
pub fn Outline.add_login(edit self, parts: [Field]) {
  holder = @pieces.size - 1
  for part in parts {
    login = @pieces[holder]
    place = login.add_place(part, login.place, edit @places)
    @pieces.push(Piece { ..login.field_piece(part, place, @places), holder })
  }
}

pub fn Outline.file_size(self) -> Int { @pieces[file].view.bytes.size }

// Returns the bytes at these offsets, in the file or in a run's text.
pub fn Outline.written(self, span: Span) -> [u8] {
  opened =
    opened_runs.around(@runs, span.start) else return @pieces[file].view.bytes[span.start..span.end]
  opened.run.text[span.start - opened.start..span.end - opened.start]
}
