// Cuts a valid JSON document into its keys, strings, numbers and comments.
import ./escapes { Span }
import ./jsonc { Token }
import ./options { Flag }
import ./pieces { Lead, Piece }
import ./places { Places }

// An object or a list that's being read.
data Container {
  place: Int,
  is_list: Bool,
  member: Int? = none,  // the place of an object's latest key
  items: Int = 0,
  flag: Flag? = none,  // a list's latest item, if that's a sensitive or excepted option
}

pub fn pieces_in(
  document: Piece,
  outer: Int,
  tokens: [Token],
  edit all_places: Places,
) -> List<Piece> {
  var pieces = List<Piece>(), open = List<Container>()
  for index, token in tokens {
    span = Span { start: token.start, end: token.end }
    around = open.last()?.place else outer
    match token.kind {
      :close => open.pop()
      :comment => {
        lead: Lead = if tokens.get(index - 1)?.kind is some(:comment) {
          :comment
        } else if open.last() is some(list) and list.is_list {
          :items(list.items, list.flag.map(flag => Frozen.of(flag)))
        } else {
          :nothing
        }

        pieces.push(Piece { ..document.cut_out(span, :verbatim, around), role: :comment, lead })
      }
      :key => {
        var key = document.cut_out(span, :backslash, around)
        key.place = all_places.add_member(around, :name(key.span()), key.view.bytes)
        key.role = :key
        open[open.size - 1].member = key.place
        pieces.push(key)
      }
      :open_object | :open_list => {
        value = next_value_place(edit open, edit all_places) else around
        is_list = token.kind is :open_list
        offset = document.view.offset_in_file(token.start)
        place = if is_list { value } else { all_places.add_object(value, offset) }
        open.push(Container { place, is_list })
      }
      :string | :number => {
        flag = copy open.last()?.flag
        place = next_value_place(edit open, edit all_places) else around
        var value = document.cut_out(span, :backslash, place)
        value.is_secret = all_places.is_sensitive(place) and span.start < span.end
        value.is_number = token.kind is :number
        if flag is some(option) { value.follow(option, edit all_places) }
        if open.last()?.is_list == true { open[open.size - 1].flag = value.as_flag(all_places) }
        pieces.push(value)
      }
      :literal => _ = next_value_place(edit open, edit all_places)
    }
  }

  pieces
}

// Returns none for the value that's the whole document.
fn next_value_place(edit open: List<Container>, edit all_places: Places) -> Int? {
  if open.is_empty() { return none }
  edit container = open[open.size - 1]
  if container.member is some(member) { return member }

  index = container.items
  container.items += 1
  container.flag = none
  all_places.add(container.place, :index(index), "{index}")
}
