// Builds settings from a recipe twice, once with secrets and once with placeholders, using the
// standard library's encoders. Scrubbing the first has to give exactly the second.
import json
import ./scrub
import ./sensitive

table Awkward | text: Str {
  quote       | "\""
  apostrophe  | "'"
  backslash   | "\\"
  percent     | "%"
  escape      | "%41"
  plus        | "+"
  space       | " "
  newline     | "\n"
  semicolon   | ";"
  ampersand   | "&"
  at          | "@"
  slash       | "/"
  brace       | "}"
  accent      | "é"
  emoji       | "😀"
}

type Which = first | second | third
type Site = member | address | query | connection_string | copy_in_text
type Wrapping = document | parameter | quoted_setting

data Entry { secret: Which, site: Site, wrappings: List<Wrapping> }

// No other text has a Z, and each secret has its own digit, so secrets don't overlap.
fn secret_text(which: Which, middle: [Awkward]) -> Text {
  "Z{Int(which)}{middle.map(part => part.text).join("")}Z"
}

fn put_in_site(value: Str, site: Site) -> Text {
  match site {
    :member => "\{\"token\": {json.quote(value)}}"
    :address => "pg://ann:{value.percent_encode()}@db/app"
    :query => "https://db/app?token={value.percent_encode(space_is_plus: true)}&v=2"
    :connection_string => "Server=db;Password=\"{value.replace("\"", "\"\"")}\";Port=2"
    :copy_in_text => "it was <{value}>"
  }
}

fn wrap(text: Str, wrapping: Wrapping) -> Text {
  match wrapping {
    :document => "\{\"inner\": [{json.quote(text)}] /* kept */}"
    :parameter => "https://db/app?next={text.percent_encode()}&v=2"
    :quoted_setting => "Provider=db;Inner='{text.replace("'", "''")}';Port=2"
  }
}

fn build(entries: [Entry], value_of: fn(Which) -> Text) -> Text {
  var settings = "[ // entries\n"
  for entry in entries {
    var text = put_in_site(value_of(entry.secret), entry.site)
    for wrapping in entry.wrappings.first_items(5) { text = wrap(text, wrapping) }
    settings += "  {json.quote(text)},\n"
  }

  settings + "]\n"
}

test "matches settings that were built with placeholders" (
  entries: List<Entry>,
  middle: List<Awkward>,
) {
  identified = entries.filter(entry => entry.site is not :copy_in_text).map(entry => entry.secret)
  replaced = entries.map(entry => entry.secret).filter(which => identified.has(which))
  in_order = Set.of(replaced).keys()
  result =
    scrub.scrub(build(entries, which => secret_text(which, middle)), sensitive.parse("token"))
  expect result.settings.utf8_lossy() == build(entries, which => match in_order.find(which) {
    some(index) => "__SECRET_{index + 1}__"
    none => secret_text(which, middle)
  })

  expect not result.report.has('Z')
  expect result.report.utf8_lossy().count("__SECRET_") == replaced.size
}
