// Follows the brackets and commas of JSON, so that its values have paths. The JSON needn't be
// valid, since a block may have been commented out or cut short.
import ./options { Flag }
import ./places { Places }
import ./verdicts { Match }
import ./words { blanks }

// A square bracket among words is as likely to be a subscript or a label as a list.
type Shape = list | label | other

// An open bracket.
data Level {
  place: Int,
  offset: Int,  // where it is in the file
  shape: Shape,
  commas: Int = 0,
  flag: (Int, Flag)? = none,  // the latest listed option, and the index of the item after it
}

pub type Nesting {
  levels: List<Level>,  // the first is what's around the text, and is never closed
  member: Int? = none,  // the place of a name whose value is still to come
  is_at_value: Bool = true,
}

pub fn Nesting.new(place: Int) -> Nesting {
  Nesting { levels: [Level { place, offset: -1, shape: :other }] }
}

// Starts a comment that follows `count` items of a list. `flag` is the last of those, if it's one.
pub fn Nesting.in_list(place: Int, count: Int, flag: Frozen<Flag>?) -> Nesting {
  level = Level {
    place,
    offset: -1,
    shape: :list,
    commas: count,
    flag: flag.map(last => (count, copy last.value)),
  }

  Nesting { levels: [level] }
}

fn Nesting.level(self) -> read Level { @levels[@levels.size - 1] }

// The place that a name here would be directly inside.
pub fn Nesting.place(self) -> Int { @level().place }

// Returns the index that an item here would have, if this is in a list.
pub fn Nesting.index(self) -> Int? {
  if @level().shape is :list { @level().commas } else { none }
}

// Returns whether a value that began here, with no name in front, may be a secret.
pub fn Nesting.awaits_secret(self, all_places: Places) -> Bool {
  if not @is_at_value { return false }
  if @member is some(member) { return all_places.is_sensitive(member) }

  @level().shape is :list
    and (all_places.is_sensitive(@place())
      or verdicts.decide(@index_matches(all_places)) is :sensitive)
}

// Returns what the list matches in the index of an item here.
pub fn Nesting.index_matches(self, all_places: Places) -> List<Match> {
  index = @index() else return []
  all_places.matches(@place(), "{index}")
}

// Returns whether a value that began here would be the name or the value of a pair.
pub fn Nesting.awaits_half(self, all_places: Places) -> Bool {
  @is_at_value and @member is some(member) and all_places.is_half(member)
}

// Returns whether a value that began here could be a list's item.
pub fn Nesting.is_at_item(self) -> Bool {
  @is_at_value and @member is none and @level().shape is not :other
}

// Returns the listed option that an item here would follow.
pub fn Nesting.flag(self) -> Flag? {
  (index, flag) = try @level().flag
  if @is_at_item() and index == @level().commas { flag } else { none }
}

// An option shows that the bracket around it is a list's.
pub fn Nesting.pass_flag(edit self, take flag: Flag) {
  edit level = @levels[@levels.size - 1]
  level.shape = :list
  level.flag = (level.commas + 1, flag)
}

// Returns the place of a value that has no name in front.
pub fn Nesting.pass_value(edit self, edit all_places: Places) -> Int {
  place = if @member is some(member) {
    member
  } else if @index() is some(index) {
    all_places.add(@place(), :index(index), "{index}")
  } else {
    @place()
  }

  @pass_text()
  place
}

pub fn Nesting.pass_name(edit self, place: Int) {
  @member = place
  @is_at_value = true
}

pub fn Nesting.pass_text(edit self) {
  @member = none
  @is_at_value = false
}

pub fn Nesting.pass_line_break(edit self) { @is_at_value = true }

// `offset` is where the bracket is in the file.
pub fn Nesting.open_object(edit self, offset: Int, edit all_places: Places) {
  outer = @pass_value(edit all_places)
  @open(Level { place: all_places.add_object(outer, offset), offset, shape: :other })
}

pub fn Nesting.open_list(edit self, offset: Int, edit all_places: Places) {
  shape: Shape = if @is_at_value { :list } else { :label }
  place = @pass_value(edit all_places)
  @open(Level { place, offset, shape })
}

fn Nesting.open(edit self, take level: Level) {
  @levels.push(level)
  @is_at_value = true
}

pub fn Nesting.close(edit self) {
  if @levels.size > 1 { @levels.pop() }
  @pass_text()
}

pub fn Nesting.pass_comma(edit self) {
  @levels[@levels.size - 1].commas += 1
  @member = none
  @is_at_value = true
}

// Passes a byte of free text that's in no field.
pub fn Nesting.pass_byte(edit self, byte: u8, offset: Int, edit all_places: Places) {
  match byte {
    '\n' => @pass_line_break()
    '{' => @open_object(offset, edit all_places)
    '[' => @open_list(offset, edit all_places)
    '}' | ']' => @close()
    ',' => @pass_comma()
    '/' | '*' => {}  // These may mark a comment.
    else => if not blanks.has(byte) { @pass_text() }
  }
}

// Forgets the brackets from this offset on, which have turned out to be part of a field.
pub fn Nesting.back_up_to(edit self, offset: Int) {
  while @level().offset >= offset { @levels.pop() }
}
