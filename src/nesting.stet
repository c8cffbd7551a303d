// Follows the brackets and commas of JSON that isn't a valid document, such as a block that's been
// commented out or cut short, so that its values still have paths.
import ./places { Places }
import ./runs { blanks }

// An open bracket. `offset` is where it is in the file, and `index` counts a list's commas.
data Level { place: Int, offset: Int, index: Int? }

pub type Nesting {
  levels: List<Level>,  // the first is what's around the text, and is never closed
  member: Int? = none,  // the place of a name whose value is still to come
  is_at_value: Bool = true,
}

// `index` is the next item's, if the text is a comment in a list.
pub fn Nesting.new(place: Int, index: Int? = none) -> Nesting {
  Nesting { levels: [Level { place, offset: -1, index }] }
}

fn Nesting.level(self) -> Level { @levels[@levels.size - 1] }

// The place that a name here would be directly inside.
pub fn Nesting.place(self) -> Int { @level().place }

// Returns whether a value that began here, with no name in front, would be a secret.
pub fn Nesting.awaits_secret(self, all_places: Places) -> Bool {
  if not @is_at_value { return false }
  if @member is some(member) { return all_places.is_sensitive(member) }

  index = @level().index else return false
  all_places.is_sensitive(@place()) or all_places.is_listed(@place(), "{index}")
}

// Returns the place of a value that has no name in front.
pub fn Nesting.pass_value(edit self, edit all_places: Places) -> Int {
  place = if @member is some(member) {
    member
  } else if @level().index is some(index) {
    all_places.add(@place(), :index(index), "{index}")
  } else {
    @place()
  }

  @pass_text()
  place
}

pub fn Nesting.pass_name(edit self, place: Int) {
  @member = place
  @is_at_value = true
}

pub fn Nesting.pass_text(edit self) {
  @member = none
  @is_at_value = false
}

pub fn Nesting.pass_line_break(edit self) { @is_at_value = true }

// Passes a byte that's in no field.
pub fn Nesting.pass_byte(edit self, byte: u8, offset: Int, edit all_places: Places) {
  match byte {
    '\n' => @pass_line_break()
    '{' | '[' => {
      // A bracket among words is as likely to be a subscript or a label.
      index: Int? = if byte == '[' and @is_at_value { 0 } else { none }
      place = @pass_value(edit all_places)
      @levels.push(Level { place, offset, index })
      @is_at_value = true
    }
    '}' | ']' => {
      if @levels.size > 1 { @levels.pop() }
      @pass_text()
    }
    ',' => {
      @levels[@levels.size - 1].index = @level().index.map(index => index + 1)
      @member = none
      @is_at_value = true
    }
    '/' | '*' => {}  // These may mark a comment.
    else => if not blanks.has(byte) { @pass_text() }
  }
}

// Forgets the brackets from this offset on, which have turned out to be part of a field.
pub fn Nesting.back_up_to(edit self, offset: Int) {
  while @level().offset >= offset { @levels.pop() }
}
