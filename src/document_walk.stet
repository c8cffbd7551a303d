// Cuts a valid JSON document into its keys, strings, numbers and comments.
import ./escapes { Span }
import ./jsonc { Token }
import ./nesting { Nesting }
import ./pieces { Lead, Piece }
import ./places { Places }

// Returns them in order. `outer` is the place of the document itself.
pub fn pieces_in(
  document: Piece,
  outer: Int,
  tokens: [Token],
  edit all_places: Places,
) -> List<Piece> {
  var found = List<Piece>(), nesting = Nesting.new(outer)
  for index, token in tokens {
    span = Span { start: token.start, end: token.end }
    match token.kind {
      :open_object => nesting.open_object(document.view.offset_in_file(span.start), edit all_places)
      :open_list => nesting.open_list(document.view.offset_in_file(span.start), edit all_places)
      :close => nesting.close()
      :comment => {
        lead = lead_at(nesting, follows_comment: tokens.get(index - 1)?.kind is some(:comment))
        comment = document.cut_out(span, :verbatim, nesting.place())
        found.push(Piece { ..comment, role: :comment, lead })
      }
      :key => found.push(pass_key(document, span, edit nesting, edit all_places))
      :string | :number =>
        found.push(pass_value(document, span, token.kind, edit nesting, edit all_places))
      :literal => _ = nesting.pass_value(edit all_places)
    }

    // Commas aren't tokens, but only a comma or a closing bracket can follow a value.
    if token.kind is :close | :string | :number | :literal { nesting.pass_comma() }
  }

  found
}

fn lead_at(nesting: Nesting, follows_comment: Bool) -> Lead {
  if follows_comment { return :comment }

  count = nesting.index() else return :nothing
  :items(count, nesting.flag().map(flag => Frozen.of(flag)))
}

fn pass_key(document: Piece, span: Span, edit nesting: Nesting, edit all_places: Places) -> Piece {
  var key = document.cut_out(span, :backslash, nesting.place())
  key.place = all_places.add_member(nesting.place(), :name(key.span()), key.view.bytes)
  key.role = :key
  nesting.pass_name(key.place)
  key
}

fn pass_value(
  document: Piece,
  span: Span,
  kind: jsonc.Kind,
  edit nesting: Nesting,
  edit all_places: Places,
) -> Piece {
  (is_item, flag) = (nesting.is_at_item(), nesting.flag())
  var value = document.cut_out(span, :backslash, nesting.pass_value(edit all_places))
  value.is_secret = all_places.is_sensitive(value.place) and span.start < span.end
  value.is_number = kind is :number
  if is_item { value.pass_as_item(flag, edit nesting, edit all_places) }
  value
}
