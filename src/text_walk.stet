// Goes through text that isn't a JSON document, and cuts a piece out for each field in it.
import ./brackets { Brackets }
import ./escapes { Span }
import ./fields { Field }
import ./free_text
import ./listing { Listing }
import ./members
import ./nesting { Nesting }
import ./pieces { Piece }
import ./places { Places }
import ./structured

// Returns them in order. `nesting` is where the text begins, and is left where it ends.
pub fn pieces_in(
  holder: Piece,
  is_secret: Bool,
  edit nesting: Nesting,
  edit all_places: Places,
) -> List<Piece> {
  // What's inside a secret is only sensitive by its own name. Otherwise a few characters of a
  // password that look like a member would be hunted through the whole file.
  if is_secret {
    outer = all_places.add_passage(holder.place)
    nesting = Nesting.new(holder.add_inside(outer, edit all_places))
  }

  var pieces = List<Piece>(), at = 0, floor = 0, around = Brackets()
  var kept = Span { start: 0, end: 0 }  // the latest value that an exception kept
  if holder.brackets is some(outer) { around = outer.value }
  while at < holder.view.bytes.size {
    phrase_floor = if at > kept.end { kept.end } else { kept.start }
    var found = items_or_fields(holder, at, floor, phrase_floor, nesting, all_places)
    if found is [field] {
      all_places.note_matches(field.matches)
      if field.kind is :excepted {
        kept = field.value
        found.clear()
      }
    }

    if found.is_empty() {
      nesting.pass_byte(holder.view.bytes[at], holder.view.offset_in_file(at), edit all_places)
    }

    for whole in found {
      around.pass_to(holder.view.bytes, whole.value.start)
      field = free_text.trimmed(holder.view.bytes, whole, around)
      nesting.back_up_to(holder.view.offset_in_file(field.value.start))
      floor = field.value.end
      var piece = pass_field(holder, field, at, edit nesting, edit all_places) else continue
      if field.name is :unnamed and not is_quoted_passage(field, at) {
        piece.brackets = Frozen.of(around.for_passage(piece.view.bytes.size))
      } else {
        around.skip_to(floor)
      }

      pieces.push(piece)
    }

    at = max(at + 1, floor)
  }

  pieces
}

// Returns what the byte at `at` marks. free_text.stet knows nothing of the list or the name that a
// value may belong to, so a value that those would make a secret is looked for first.
fn items_or_fields(
  holder: Piece,
  at: Int,
  floor: Int,
  phrase_floor: Int,
  nesting: Nesting,
  all_places: Places,
) -> List<Field> {
  is_awaited = nesting.awaits_secret(all_places)
    or nesting.awaits_half(all_places)
    or (nesting.flag() is some(flag) and flag.label.verdict([]).is_secret())
  if is_awaited and members.item_at(holder.view.bytes, at) is some(item) { return [item] }

  found = free_text.fields_at(
    holder.view.bytes,
    at,
    floor,
    all_places.is_sensitive(nesting.place()),
    Listing { places: all_places, place: nesting.place(), phrase_floor },
  )

  if found.is_empty() and excepted_item(holder, at, nesting, all_places) is some(item) {
    return [item]
  }

  found
}

// An item that's excepted is read as any other is, so a number may get no place.
fn excepted_item(holder: Piece, at: Int, nesting: Nesting, all_places: Places) -> Field? {
  if not nesting.is_at_item() or not all_places.rules.has_exceptions() { return none }

  item = try members.item_at(holder.view.bytes, at)
  matches = nesting.index_matches(all_places) + (copy nesting.flag()?.label.matches else [])
  Field { ..item, kind: :excepted, matches }
}

// Returns the field's piece, unless it's only a name. `at` is the byte that marked it.
fn pass_field(
  holder: Piece,
  field: Field,
  at: Int,
  edit nesting: Nesting,
  edit all_places: Places,
) -> Piece? {
  is_item = nesting.is_at_item() and stands_alone(holder.view.bytes, field, at)
  flag = nesting.flag()
  is_value = field.name is :awaited or is_quoted_passage(field, at)
  outer = if is_value { nesting.pass_value(edit all_places) } else { nesting.place() }
  place = holder.add_place(field, outer, edit all_places)
  if field.kind is :key {
    nesting.pass_name(place)
    return none
  }

  nesting.pass_text()
  var piece = holder.field_piece(field, place, all_places)

  // The values in a password's JSON are secrets too, even if the list doesn't have its name.
  if field.kind is :secret and field.name is :written(_) and structured.is_whole(piece.view.bytes) {
    all_places.make_sensitive(place)
  }

  if is_item { piece.pass_as_item(flag, edit nesting, edit all_places) }
  piece
}

// A quote marks a passage from outside it, and an escape marks one from inside.
fn is_quoted_passage(field: Field, at: Int) -> Bool {
  field.name is :unnamed and field.value.start > at
}

fn stands_alone(text: [u8], field: Field, at: Int) -> Bool {
  field.name is :awaited
    or (is_quoted_passage(field, at) and members.ends_item(text, field.value.end + 1))
}
