// Makes up the placeholders. They're numbered, so they say nothing about what they replace.
import ./copies { Finder }

// None of these characters needs escaping in JSON, a URL or a connection string, so a placeholder
// is spelled the same at any depth. The later styles are for when an earlier one would spell
// a secret.
pub table Style | open: Str   | digits: Str                  | close: Str {
  usual         | "__SECRET_" | "0123456789"                 | "__"
  dashes        | "--hidden-" | "abcdefghijklmnopqrstuvwxyz" | "--"
  tildes        | "~~"        | "ABCDEFGHIJKLMNOPQRSTUVWXYZ" | "~~"
}

// Each secret's placeholder, by the secret's index.
pub type Names = Map<Int, Text>

pub spec fn are_all_different(names: Names) -> Bool {
  every first, first_name in names {
    every second, second_name in names { (first_name == second_name) == (first == second) }
  }
}

// Returns a placeholder for each secret that occurs, numbered in the order that they first appear.
// None of `texts` has it already. Returns none if secrets rule out most of the style.
pub fn assign(occurrences: [Int], style: Style, secrets: Finder, texts: [[u8]]) -> Names? {
  claim if result is some(names) {
    are_all_different(names) and every secret: Int { names.has(secret) == occurrences.has(secret) }
  }

  order = Set.of(occurrences).keys()
  chosen = try choose(style, order.size, secrets, used_in(texts, style))
  var names: Names = Map()
  for number, secret in order {
    invariant names.keys() == order[..number] and names.values() == chosen[..number]

    names[secret] = chosen[number]
  }

  names
}

spec fn are_different(texts: [Text]) -> Bool {
  every i in 0..texts.size {
    every j in 0..i { texts[i] != texts[j] }
  }
}

// Returns placeholders that contain no secret, and aren't among `used`.
fn choose(style: Style, count: Size, secrets: Finder, take used: Set<Text>) -> List<Text>? {
  claim if result is some(chosen) { chosen.size == count and are_different(chosen) }

  digits = style.digits.char_list().filter(digit => not secrets.has_copy("{digit}"))
  if digits.size < 2 { return none }

  last_number = 4 * (count + used.size) + 100
  var chosen = List<Text>(), number = 0
  while chosen.size < count {
    number += 1
    if number > last_number { return none }

    placeholder = "{style.open}{numeral(number, digits)}{style.close}"
    if not secrets.has_copy(placeholder) and used.add(placeholder) { chosen.push(placeholder) }
  }

  chosen
}

fn numeral(number: Int, digits: [Char]) -> Text {
  front = if number < digits.size { "" } else { numeral(number / digits.size, digits) }
  "{front}{digits[number % digits.size]}"
}

// Returns the placeholders that the texts have already, as a file that was scrubbed before does.
fn used_in(texts: [[u8]], style: Style) -> Set<Text> {
  var used = Set<Text>()
  for text in texts {
    var rest = text
    while rest.find_bytes(style.open) is some(at) {
      after = rest[at + style.open.size..]
      size = after.find_where(byte => not style.digits.bytes.has(byte)) else after.size
      used.add("{style.open}{after[..size].utf8_lossy()}{style.close}")

      // The next one may begin inside this one's opening, as in "~~~B~~".
      rest = rest[at + 1..]
    }
  }

  used
}
