// Takes the settings apart into the pieces of text that can hold a secret, and says which are one.
import ./base64 { Run }
import ./blocks
import ./brackets { Brackets }
import ./encoded { Opened }
import ./escapes { Escaping, Span, View }
import ./fields { Field }
import ./free_text
import ./jsonc { Token }
import ./listing { Listing, plain_name }
import ./members
import ./nesting { Nesting }
import ./options { Flag }
import ./pairs
import ./pasted
import ./places { Pairs, Places }
import ./runs { without_line_end }
import ./sensitive { Rules }
import ./structured

// What a piece is part of, and how the report relates that to its path.
pub table Role | preposition: Str  | in_base64: Str {
  value        | "at"              | "in base64 at"
  key          | "in the key"      | "in the key in base64 at"
  comment      | "in a comment at" | "in a comment in base64 at"
}

// What a comment goes on from. A block that's commented out may be a run of comments.
pub type Lead =
  | nothing
  | comment
  // this many, of the list that it's in, and the last if it's an option
  | items(Int, Frozen<Flag>?)

pub data Piece {
  view: View,
  escaping: Escaping,  // what was undone to get this piece from the one that holds it
  place: Int,
  role: Role = :value,
  lead: Lead = :nothing,
  brackets: Frozen<Brackets>? = none,  // those around it, if it's a passage with no quotes
  indentation: Int = 0,                // of its first line, if it's a YAML block
  is_document: Bool = false,
  is_secret: Bool = false,
  is_number: Bool = false,

  // The indexes of the piece that holds this one, and of those inside it, in the file's order.
  // The text of a run of base64 isn't among its holder's inner pieces, and nor are a login's parts
  // or a block without its indentation.
  holder: Int = file,
  inner: Span = Span { start: 0, end: 0 },
}

pub fn Piece.span(self) -> Span { @view.in_file(@view.whole()) }

// A value that's just one run of base64 may have a line end after it.
pub fn Piece.value_span(self) -> Span {
  @view.in_file(Span { start: 0, end: without_line_end(@view.bytes).size })
}

pub fn Piece.is_pasted(self) -> Bool { @escaping is :pasted(_) }

// Returns whether no other piece of the file, or of a run's text, has this one's bytes in it.
pub fn Piece.is_outermost(self) -> Bool { @holder == file or @escaping is :base64 }

// This is `span` for claims.
pub spec fn Piece.extent(self) -> Span { @view.extent() }

// The index of the piece that's the whole file.
pub const file = 0

// Each piece comes after the one that holds it.
pub data Outline { pieces: List<Piece>, places: Places, runs: List<Opened> = [] }

// `exposed` has runs to open besides those that the text has as it's written. Each list of them may
// lie in the texts that are opened before it.
pub fn outline(settings: [u8], take rules: Rules, exposed: [List<Run>] = []) -> Outline {
  claim if succeeds { identical(result.places.rules, old rules) }

  // A pair's value may come before its name, and how it's read depends on whether it's sensitive.
  // So the settings are read again whenever more pairs are known.
  var known: Pairs = Map()
  loop {
    found = read_pieces(settings, rules, known, exposed)
    count = known.size
    pairs.add_found(edit known, found)
    if known.size == count { return found }
  }
}

fn read_pieces(settings: [u8], rules: Rules, known: Pairs, exposed: [List<Run>]) -> Outline {
  claim if succeeds { identical(result.places.rules, rules) }

  var found = Outline {
    pieces: [Piece { view: View.of_file(settings), escaping: :verbatim, place: places.top }],
    places: Places.new(rules, known),
  }

  // Each round reads the texts of the runs that the one before it found.
  var index = file, next_exposed = 0, nesting = Nesting.new(places.top)
  while index < found.pieces.size {
    first = index
    while index < found.pieces.size {
      if not found.pieces[index].is_pasted() {
        open_piece(edit found.pieces, index, edit nesting, edit found.places)
      }

      index += 1
    }

    blocks.add_unindented(edit found.pieces, first)
    index = found.pieces.size

    var inner = encoded.runs_from(found, first)
    if inner.is_empty() and exposed.get(next_exposed) is some(more) {
      inner = more
      next_exposed += 1
    }

    encoded.open(edit found, inner, first)
  }

  pasted.restore_secrets(edit found.pieces)
  found
}

// Adds the pieces inside this one. A pasted one is opened at once, since it's the same text and may
// be one of a run of comments.
fn open_piece(
  edit pieces: List<Piece>,
  first: Int,
  edit nesting: Nesting,
  edit all_places: Places,
) {
  if pieces[first].is_secret { all_places.enter_secret(pieces[first].place) }
  start_piece(edit nesting, pieces[first], edit all_places)
  var index = first
  loop {
    tokens = if index == file {
      some(jsonc.read_document(pieces[file].view.bytes))
    } else {
      nested_tokens(pieces[index], nesting)
    }

    if tokens is some(found) {
      place = nesting.pass_value(edit all_places)
      pieces[index].is_document = true
      return add_inner(
        edit pieces,
        index,
        document_pieces(pieces[index], place, found, edit all_places),
      )
    }

    if is_deep_in_secrets(pieces, first) { return }

    holder = pieces[index]
    is_secret = pieces[first].is_secret
    if not escapes.has_escaped_mark(holder.view.bytes) {
      return add_inner(
        edit pieces,
        index,
        field_pieces(holder, is_secret, edit nesting, edit all_places),
      )
    }

    before = copy nesting
    inner = field_pieces(holder, is_secret, edit nesting, edit all_places)
    unescaped = pasted.undo(holder, inner) else return add_inner(edit pieces, index, inner)
    nesting = before
    add_inner(edit pieces, index, [unescaped])
    index = pieces.size - 1
  }
}

fn add_inner(edit pieces: List<Piece>, holder: Int, take inner: List<Piece>) {
  pieces[holder].inner = Span { start: pieces.size, end: pieces.size + inner.size }
  for piece in take inner { pieces.push(Piece { ..piece, holder }) }
}

// Returns the index of the piece that holds this one, as that's written.
pub fn written_holder(pieces: [Piece], index: Int) -> Int {
  var holder = pieces[index].holder
  while pieces[holder].is_pasted() { holder = pieces[holder].holder }
  holder
}

// A run of comments are neighbors among the pieces, so `nesting` is where the last one left off.
fn start_piece(edit nesting: Nesting, piece: Piece, edit all_places: Places) {
  match piece.lead {
    :nothing => nesting = Nesting.new(piece.add_inside(piece.place, edit all_places))
    :comment => nesting.pass_line_break()
    :items(count, flag) =>
      nesting = Nesting.in_list(piece.add_inside(piece.place, edit all_places), count, flag)
  }
}

// Adds the place of the piece's own text. That's known by the byte before it, since its first may
// open an object.
fn Piece.add_inside(self, outer: Int, edit all_places: Places) -> Int {
  may_have_members = @role is :comment or @view.bytes.has(':') or @view.bytes.has('\\')
  if may_have_members { all_places.add_text(outer, @span().start - 1) } else { outer }
}

// In "token=token=token=…", each value would be another secret, and nearly as long as the last. So
// a bare value isn't opened if it's a secret, inside a secret, inside a secret.
fn is_deep_in_secrets(pieces: [Piece], index: Int) -> Bool {
  piece = pieces[index]
  holder = written_holder(pieces, index)
  piece.escaping is :verbatim | :form
    and piece.is_secret
    and pieces[holder].is_secret
    and pieces[written_holder(pieces, holder)].is_secret
}

// Returns none if the piece isn't a JSON document. A lone number doesn't count as one, and nor
// does a lone string that's the item after an option.
fn nested_tokens(piece: Piece, nesting: Nesting) -> List<Token>? {
  tokens = jsonc.read_document(piece.view.bytes) catch jsonc.SyntaxError(_) { return none }
  is_document =
    tokens.any(token => token.kind is :close or (token.kind is :string and nesting.flag() is none))
  if is_document { tokens } else { none }
}

// An object or a list that's being read.
data Container {
  place: Int,
  is_list: Bool,
  member: Int? = none,  // the place of an object's latest key
  items: Int = 0,
  flag: Flag? = none,  // a list's latest item, if that's a sensitive or excepted option
}

fn document_pieces(
  document: Piece,
  outer: Int,
  tokens: [Token],
  edit all_places: Places,
) -> List<Piece> {
  var pieces = List<Piece>(), open = List<Container>()
  for index, token in tokens {
    span = Span { start: token.start, end: token.end }
    around = open.last()?.place else outer
    match token.kind {
      :close => open.pop()
      :comment => {
        lead: Lead = if tokens.get(index - 1)?.kind is some(:comment) {
          :comment
        } else if open.last() is some(list) and list.is_list {
          :items(list.items, list.flag.map(flag => Frozen.of(flag)))
        } else {
          :nothing
        }

        pieces.push(Piece { ..document.cut_out(span, :verbatim, around), role: :comment, lead })
      }
      :key => {
        var key = document.cut_out(span, :backslash, around)
        key.place = all_places.add_member(around, :name(key.span()), key.view.bytes)
        key.role = :key
        open[open.size - 1].member = key.place
        pieces.push(key)
      }
      :open_object | :open_list => {
        value = next_value_place(edit open, edit all_places) else around
        is_list = token.kind is :open_list
        offset = document.view.offset_in_file(token.start)
        place = if is_list { value } else { all_places.add_object(value, offset) }
        open.push(Container { place, is_list })
      }
      :string | :number => {
        flag = copy open.last()?.flag
        place = next_value_place(edit open, edit all_places) else around
        var value = document.cut_out(span, :backslash, place)
        value.is_secret = all_places.is_sensitive(place) and span.start < span.end
        value.is_number = token.kind is :number
        if flag is some(option) { value.follow(option, edit all_places) }
        if open.last()?.is_list == true { open[open.size - 1].flag = value.as_flag(all_places) }
        pieces.push(value)
      }
      :literal => _ = next_value_place(edit open, edit all_places)
    }
  }

  pieces
}

// Returns none for the value that's the whole document.
fn next_value_place(edit open: List<Container>, edit all_places: Places) -> Int? {
  if open.is_empty() { return none }
  edit container = open[open.size - 1]
  if container.member is some(member) { return member }

  index = container.items
  container.items += 1
  container.flag = none
  all_places.add(container.place, :index(index), "{index}")
}

fn field_pieces(
  holder: Piece,
  is_secret: Bool,
  edit nesting: Nesting,
  edit all_places: Places,
) -> List<Piece> {
  // What's inside a secret is only sensitive by its own name. Otherwise a few characters of a
  // password that look like a member would be hunted through the whole file.
  if is_secret {
    outer = all_places.add_passage(holder.place)
    nesting = Nesting.new(holder.add_inside(outer, edit all_places))
  }

  var pieces = List<Piece>(), at = 0, floor = 0, around = Brackets()
  var kept = Span { start: 0, end: 0 }  // the latest value that an exception kept
  if holder.brackets is some(outer) { around = outer.value }
  while at < holder.view.bytes.size {
    phrase_floor = if at > kept.end { kept.end } else { kept.start }
    var found = fields_at(holder, at, floor, phrase_floor, nesting, all_places)
    if found is [field] {
      all_places.note_matches(field.matches)
      if field.kind is :excepted {
        kept = field.value
        found.clear()
      }
    }

    if found.is_empty() {
      nesting.pass_byte(holder.view.bytes[at], holder.view.offset_in_file(at), edit all_places)
    }

    for whole in found {
      around.pass_to(holder.view.bytes, whole.value.start)
      field = free_text.trimmed(holder.view.bytes, whole, around)
      nesting.back_up_to(holder.view.offset_in_file(field.value.start))
      floor = field.value.end
      var piece = pass_field(holder, field, at, edit nesting, edit all_places) else continue
      if is_unquoted_passage(field, at) {
        piece.brackets = Frozen.of(around.for_passage(piece.view.bytes.size))
      } else {
        around.skip_to(floor)
      }

      pieces.push(piece)
    }

    at = max(at + 1, floor)
  }

  pieces
}

fn fields_at(
  holder: Piece,
  at: Int,
  floor: Int,
  phrase_floor: Int,
  nesting: Nesting,
  all_places: Places,
) -> List<Field> {
  is_awaited = nesting.awaits_secret(all_places)
    or nesting.awaits_half(all_places)
    or (nesting.flag() is some(flag) and flag.label.verdict([]).is_secret())
  if is_awaited and members.item_at(holder.view.bytes, at) is some(item) { return [item] }

  found = free_text.fields_at(
    holder.view.bytes,
    at,
    floor,
    all_places.is_sensitive(nesting.place()),
    Listing { places: all_places, place: nesting.place(), phrase_floor },
  )

  if found.is_empty() and excepted_item(holder, at, nesting, all_places) is some(item) {
    return [item]
  }

  found
}

// An item that's excepted is read as any other is, so a number may get no place.
fn excepted_item(holder: Piece, at: Int, nesting: Nesting, all_places: Places) -> Field? {
  if not nesting.is_at_item() or not all_places.rules.has_exceptions() { return none }

  item = try members.item_at(holder.view.bytes, at)
  matches = nesting.index_matches(all_places) + (copy nesting.flag()?.label.matches else [])
  Field { ..item, kind: :excepted, matches }
}

// Returns the field's piece, unless it's only a name. `at` is the byte that marked it.
fn pass_field(
  holder: Piece,
  field: Field,
  at: Int,
  edit nesting: Nesting,
  edit all_places: Places,
) -> Piece? {
  is_item = nesting.is_at_item() and holder.stands_alone(field, at)
  flag = nesting.flag()
  place = add_place(holder, field, at, edit nesting, edit all_places)
  if field.kind is :key {
    nesting.pass_name(place)
    return none
  }

  nesting.pass_text()
  var piece = holder.field_piece(field, place, all_places)

  // The values in a password's JSON are secrets too, even if the list doesn't have its name.
  if field.kind is :password
      and field.name is :written(_)
      and structured.is_whole(piece.view.bytes) {
    all_places.make_sensitive(place)
  }

  if is_item and flag is some(option) { piece.follow(option, edit all_places) }
  if is_item and piece.as_flag(all_places) is some(option) { nesting.pass_flag(option) }
  piece
}

fn is_unquoted_passage(field: Field, at: Int) -> Bool {
  field.name is :unnamed and field.value.start <= at
}

fn Piece.stands_alone(self, field: Field, at: Int) -> Bool {
  field.name is :awaited
    or (field.name is :unnamed
      and field.value.start > at
      and members.ends_item(@view.bytes, field.value.end + 1))
}

fn Piece.as_flag(self, all_places: Places) -> Flag? {
  options.flag_in(@view.bytes, Listing { places: all_places, place: @place })
}

// Gives the item after an option that one's name, unless it's another option.
fn Piece.follow(edit self, flag: Flag, edit all_places: Places) {
  if @view.bytes.starts_with("-") and not @is_number { return }

  label = flag.label_for(@view.bytes, Listing { places: all_places, place: flag.place }) else return
  all_places.select(@place, flag.place, label)
  @is_secret = all_places.is_sensitive(@place) and not @view.bytes.is_empty()
}

fn add_place(
  holder: Piece,
  field: Field,
  at: Int,
  edit nesting: Nesting,
  edit all_places: Places,
) -> Int {
  (step, name): (places.Step, List<u8>) = match field.name {
    :written(span) =>
      (:name(holder.view.in_file(span)), plain_name(holder.view.bytes[span.start..span.end]))
    :implied(word) => (:implied(word), copy word.bytes)
    :awaited => return nesting.pass_value(edit all_places)
    :unnamed => {
      is_quoted = field.value.start > at
      outer = if is_quoted { nesting.pass_value(edit all_places) } else { nesting.place() }
      return all_places.add_passage(outer)
    }
  }

  if field.kind is :password | :setting {
    all_places.add_setting(nesting.place(), step, name)
  } else {
    all_places.add_member(nesting.place(), step, name)
  }
}

fn Piece.field_piece(self, field: Field, place: Int, all_places: Places) -> Piece {
  var piece = @cut_out(field.value, field.escaping, place)
  piece.is_number = field.kind is :number
  if field.kind is :block(indentation) { piece.indentation = indentation }
  piece.is_secret = not piece.view.bytes.is_empty() and match field.kind {
    :password => true
    :setting | :member | :number | :block(_) => all_places.is_sensitive(place)
    :container | :key | :excepted => false
  }

  piece
}

fn Piece.cut_out(self, span: Span, escaping: Escaping, place: Int) -> Piece {
  Piece { view: @view.decode(span, escaping), escaping, place, role: @role }
}

// Returns the index of the innermost piece that holds all of a span, starting from one that does.
pub fn Outline.innermost(self, holder: Int, span: Span) -> Int {
  var index = holder
  loop {
    range = @pieces[index].inner
    inner = @pieces[range.start..range.end]
    before = inner.partition_point(piece => piece.span().start <= span.start)
    if before == 0 or not inner[before - 1].span().covers(span) { return index }
    index = range.start + before - 1
  }
}

// Returns how the file has to spell a quote for it to be one in this piece's text.
pub fn Outline.quote_in(self, piece: Int) -> Text {
  var quote = "\"", index = piece
  while index != file and @pieces[index].escaping is not :base64 {
    quote = escapes.escape_quote(quote, @pieces[index].escaping)
    index = @pieces[index].holder
  }

  quote
}

// Adds the parts of the last piece. It's still read as any other text is, so they may overlap
// what's found there.
pub fn Outline.add_login(edit self, parts: [Field]) {
  holder = @pieces.size - 1
  for part in parts {
    var nesting = Nesting.new(@pieces[holder].place)
    place = add_place(@pieces[holder], part, 0, edit nesting, edit @places)
    @pieces.push(Piece { ..@pieces[holder].field_piece(part, place, @places), holder })
  }
}

pub fn Outline.file_size(self) -> Int { @pieces[file].view.bytes.size }

// Returns the bytes at these offsets, in the file or in a run's text.
pub fn Outline.written(self, span: Span) -> [u8] {
  opened =
    encoded.around(@runs, span.start) else return @pieces[file].view.bytes[span.start..span.end]
  opened.run.text[span.start - opened.start..span.end - opened.start]
}
