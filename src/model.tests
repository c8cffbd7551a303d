// Builds settings from a recipe twice, once with secrets and once with placeholders, using the
// standard library's encoders. Scrubbing the first has to give exactly the second.
import codec { Base64Options }
import json
import ./helpers { result_of }

table Awkward | text: Str {
  quote       | "\""
  apostrophe  | "'"
  backslash   | "\\"
  percent     | "%"
  escape      | "%41"
  plus        | "+"
  space       | " "
  newline     | "\n"
  semicolon   | ";"
  ampersand   | "&"
  at          | "@"
  slash       | "/"
  brace       | "}"
  accent      | "é"
  emoji       | "😀"
}

type Which = first | second | third | numeric

table Site          | is_identified: Bool | is_json: Bool {
  member            | true                | true
  old_member        | true                | true
  address           | true                | false
  query             | true                | false
  connection_string | true                | false
  copy_in_text      | false               | false
  copy_in_list      | false               | true
  copy_in_key       | false               | true
  copy_in_comment   | false               | true
}

type Wrapping = document | parameter | script_parameter | quoted_setting

data Entry { secret: Which, site: Site, wrappings: List<Wrapping> }

// The characters that the secrets have at their start, in their middle and at their end.
data Shape { first: Awkward?, middle: List<Awkward>, last: Awkward? }

// Each of these lists matches the same keys.
table Listing | text: Str {
  name        | "token"
  wildcard    | "*oke*"
  several     | "# names\nunused\nTOKEN\n$.other.path\nto*"
}

const number = "8675309"

// No other text has a Z or the number, and each secret has its own digit, so secrets don't overlap.
fn secret_text(which: Which, shape: Shape) -> Text {
  if which is :numeric { return number }

  middle = shape.middle.map(part => part.text).join("")
  "{shape.first?.text else ""}Z{Int(which)}{middle}Z{shape.last?.text else ""}"
}

fn as_json(value: Str) -> Text {
  if value == number { number } else { json.quote(value) }
}

fn put_in_site(value: Str, site: Site) -> Text {
  match site {
    :member => "\{\"token\": {as_json(value)}}"
    :old_member => "\{/* \"token\": {as_json(value)}, */}"
    :address => "pg://ann:{value.percent_encode()}@db/app"
    :query => "https://db/app?token={value.percent_encode(space_is_plus: true)}&v=2"
    :connection_string => "Server=db;Password=\"{value.replace("\"", "\"\"")}\";Port=2"
    :copy_in_text => "it was <{value}>"
    :copy_in_list => "[2, {as_json(value)}, true]"
    :copy_in_key => "\{{json.quote("<{value}>")}: 2}"
    :copy_in_comment => "[/* it was <{value}> */]"
  }
}

fn wrap(text: Str, wrapping: Wrapping) -> Text {
  match wrapping {
    :document => "\{\"inner\": [{json.quote(text)}] /* kept */}"
    :parameter => "https://db/app?next={text.percent_encode()}&v=2"
    // JavaScript's encoder leaves apostrophes as they are.
    :script_parameter => "https://db/app?next={text.percent_encode().replace("%27", "'")}&v=2"
    :quoted_setting => "Provider=db;Inner='{text.replace("'", "''")}';Port=2"
  }
}

fn build(entries: [Entry], value_of: fn(Which) -> Text) -> Text {
  var settings = "[ // entries\n"
  for entry in entries {
    var text = put_in_site(value_of(entry.secret), entry.site)
    for wrapping in entry.wrappings.first_items(5) { text = wrap(text, wrapping) }
    is_inline = entry.site.is_json and entry.wrappings.is_empty()
    settings += "  {if is_inline { text } else { json.quote(text) }},\n"
  }

  settings + "]\n"
}

// Returns "line 3: __SECRET_1__" and so on, for each placeholder in the scrubbed settings.
fn placeholder_lines(scrubbed: Str) -> List<Text> {
  var found = List<Text>()
  for index, line in scrubbed.lines() {
    for after in line.split_text("__SECRET_")[1..] {
      found.push("line {index + 1}: __SECRET_{after.cut('_').0}__")
    }
  }

  found
}

test "matches settings that were built with placeholders" (
  entries: List<Entry>,
  shape: Shape,
  list: Listing,
) {
  identified = entries.filter(entry => entry.site.is_identified).map(entry => entry.secret)
  replaced = entries.filter(entry => identified.has(entry.secret))
  in_order = Set.of(replaced.map(entry => entry.secret)).keys()
  expected = build(entries, which => match in_order.find(which) {
    some(index) => "__SECRET_{index + 1}__"
    none => secret_text(which, shape)
  })

  result = result_of(build(entries, which => secret_text(which, shape)), list.text)
  expect result.settings.utf8_lossy() == expected

  report = result.report.utf8_lossy()
  expect not report.has('Z') and not report.contains(number)
  expect report.count("__SECRET_")
    == replaced.size + replaced.count(entry => entry.site is :copy_in_key)
  for index, start in placeholder_lines(expected) {
    reason = if replaced[index].site.is_identified { "(identified)" } else { "(copy)" }
    expect report.lines()[index].starts_with(start) and report.lines()[index].ends_with(reason)
  }
}

type Width = one_line | pem | mime
data Encoding { url: Bool, padded: Bool, width: Width }
type Layer = text(Wrapping) | base64(Encoding) | login(Encoding)
type Layers = List<Layer> where it.size <= 4
data Layered { secret: Which, site: Site, layers: Layers }
type FewLayered = List<Layered> where it.size <= 5

fn encode(text: Str, encoding: Encoding) -> Text {
  run = codec.base64_with(text, Base64Options { url: encoding.url, padded: encoding.padded })
  match encoding.width {
    :one_line => run
    :pem => run.bytes.chunks(64).map(line => line.utf8_lossy()).join("\n")
    :mime => run.bytes.chunks(76).map(line => line.utf8_lossy()).join("\r\n")
  }
}

// A login has to be innermost, or its password would be more than the secret.
fn Layered.is_login(self) -> Bool { @layers is [:login(_), ..] }

// Returns the entry as it's given, and with this placeholder. A run that's encoded again has no
// escapes, so a word stands in for it while it's wrapped.
fn Layered.build(self, secret: Str, placeholder: Str) -> (Text, Text) {
  var given = put_in_site(secret, @site), shown = put_in_site(placeholder, @site), new_run = ""
  if @is_login() {
    (given, shown) = ("ann:{secret}\r\n", "ann:{placeholder}\r\n")
  }

  for index, layer in @layers {
    match layer {
      :text(wrapping) => (given, shown) = (wrap(given, wrapping), wrap(shown, wrapping))
      :base64(encoding) | :login(encoding) => {
        run = encode(given, encoding)
        new_run = codec.base64_with(shown.replace("NEWRUN", new_run), Base64Options {
          url: run.has('-') or run.has('_'),
          padded: encoding.padded or given.size % 3 == 0,
        })

        before = if index == 0 and @is_login() { "Basic " } else { "" }
        (given, shown) = ("{before}{run}", "{before}NEWRUN")
      }
    }
  }

  (json.quote(given), json.quote(shown).replace("NEWRUN", new_run))
}

test "matches settings that were built with placeholders inside base64" (
  entries: FewLayered,
  shape: Shape,
) {
  // With an accent after the digit, base64's characters can't spell a secret by chance.
  marked = Shape { ..shape, middle: [Awkward.accent] + shape.middle }
  identified =
    entries.filter(entry => entry.site.is_identified or entry.is_login()).map(entry => entry.secret)
  in_order =
    Set.of(entries.map(entry => entry.secret).filter(which => identified.has(which))).keys()
  var given = List<Text>(), expected = List<Text>(), starts = List<Text>()
  for index, entry in entries {
    rank = in_order.find(entry.secret)
    placeholder = "__SECRET_{(rank else 0) + 1}__"
    (before, after) = entry.build(secret_text(entry.secret, marked), placeholder)
    given.push(before)
    expected.push(if rank is none { before } else { after })
    if rank is not none { starts.push("line {index + 1}: {placeholder} ") }
  }

  result = result_of("[{given.join(",\n")}]", "token")
  expect result.settings.utf8_lossy() == "[{expected.join(",\n")}]"

  report = result.report.utf8_lossy()
  for index, entry in entries.filter(entry => identified.has(entry.secret)) {
    line = report.lines()[index]
    is_encoded = entry.layers.any(layer => layer is not :text(_))
    expect line.starts_with(starts[index])
    expect line.count(" in base64 at $") == if is_encoded { 1 } else { 0 }
  }
}
