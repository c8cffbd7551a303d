// Scrubs text that's put together at random, from the marks that the readers look for.
import codec
import json
import random
import tasks
import ./helpers { result_of, scrubbed }
import ./jsonc
import ./plain
import ./reading
import ./scrub
import ./sensitive

const fragments: List<Text> = [
  "\"",
  "'",
  "\\",
  "\\\"",
  "%",
  "%22",
  "%3A",
  "%25",
  "=",
  ":",
  ";",
  "&",
  "?",
  "@",
  ",",
  " ",
  "\n",
  "\{",
  "}",
  "[",
  "]",
  "://",
  "@tcp(",
  ":thin:",
  "/*",
  "*/",
  "token",
  "password=",
  "\"token\":",
  "7",
  "a",
  "é",
  "+",
  "\\ud800",
  "\\u0022",
  "Zq",
  "\\/",
  "\\u0026",
  "(",
  ")",
  "--token ",
  "\"--token\",",
  "\"name\":\"token\",",
  "\"value\":",
  "https://",
  "token: |\n ",
  "token=[7,",
  "--token%20",
]

// Without these, a jumble has no secret of its own.
const identifying: List<Text> = [
  "://",
  "@tcp(",
  ":thin:",
  "token",
  "password=",
  "\"token\":",
  "--token ",
  "\"--token\",",
  "\"name\":\"token\",",
  "https://",
  "token: |\n ",
  "token=[7,",
  "--token%20",

  // After an at sign, these make an address for Go.
  "\\/",
  "(",
]

// Each has a letter in front, since a backslash there would be part of the spelling.
const escaped_copies: List<Text> = ["x%5Aq", `x\u005aq`, "xZ%2571", `xZ\\u0071`, "xZ%5Cu0071"]

// The plain decoder is slow, so the test that uses it draws less text.
type ShortJumble = List<u8> where it.size <= 40
type FewJumbles = List<ShortJumble> where it.size <= 5

type Depth = Int where 0 <= it <= 3

fn jumbled(picks: [u8], choices: [Text]) -> Text {
  picks.map(pick => choices[Int(pick) % choices.size][..]).join("")
}

// Puts each text in as many documents as `depth` says.
fn settings_with(token: Str, texts: [Text], depth: Depth) -> Text {
  var nested = copy texts
  for _ in 0..depth { nested = nested.map(text => json.encode([text])) }
  "\{\"token\": [\"{token}\"], \"rest\": {json.encode(nested)}}"
}

test "any jumble leaves valid settings, with no copy of the secret" (jumbles: List<List<u8>>) {
  texts = jumbles.map(picks => jumbled(picks, fragments))
  settings = "\{\"token\": \"Zq\", \"rest\": {json.encode(texts)}}"
  result = result_of(settings, "token")
  expect result.settings.utf8() is some(text) and not text.contains("Zq")
  expect jsonc.read_document(result.settings).map(token => token.kind)
    == jsonc.read_document(settings).map(token => token.kind)
}

test "a jumble keeps every byte that isn't part of a copy" (jumbles: List<List<u8>>, depth: Depth) {
  choices = fragments.filter(fragment => not identifying.has(fragment)) + escaped_copies
  replaced = choices.map(choice => {
    if escaped_copies.has(choice) { "x__SECRET_1__" } else { choice.replace("Zq", "__SECRET_1__") }
  })

  settings = settings_with("Zq", jumbles.map(picks => jumbled(picks, choices)), depth)
  expect scrubbed(settings, "token")
    == settings_with("__SECRET_1__", jumbles.map(picks => jumbled(picks, replaced)), depth)
}

test "a jumble's own secrets are gone at every depth, and its documents stay valid" (
  jumbles: FewJumbles,
  depth: Depth,
) {
  texts = jumbles.map(picks => jumbled(picks, fragments + escaped_copies))
  settings = settings_with("Zq", texts, depth)
  rules = sensitive.parse("token")
  identified = reading.outline(settings, rules).pieces.filter(piece => piece.is_secret)

  // A space in a query's secret may have been read as a plus.
  secrets = identified
    .filter(piece => piece.escaping is not :form or not piece.view.bytes.has(' '))
    .map(piece => copy piece.view.bytes)
  result = scrub.scrub(settings, rules)
  var strings = plain.strings_at(result.settings, "rest")
  expect plain.spelled(result.report, secrets).is_empty()
  for text in strings { expect plain.spelled(text, secrets).is_empty() }

  // A copy in a document's own punctuation is replaced, which may leave it invalid.
  if identified.any(piece => piece.view.bytes.find_in(ascii_set(`[]"\`)) is not none) { return }

  for _ in 0..depth {
    strings = strings.flat_map(text => json.decode<List<Text>>(text))
  }

  expect strings.size == texts.size
}

fn unless_refused(settings: Str, lines: [Text]) -> Text? {
  scrubbed(settings, lines.join("\n")) catch scrub.NoPlaceholders(_) { return none }
}

const listed: List<Text> = [
  "token", "*", "a", "*a*", "a token", "token.a", "value", "rest[0]", "*word",
]

// One that has a space would end the value before its name, as that rule does.
test "exceptions alone change nothing in a jumble" (jumbles: FewJumbles, picks: ShortJumble) {
  settings = settings_with("Zq", jumbles.map(each => jumbled(each, fragments)), 0)
  exceptions = picks.map(pick => "!{jumbled([pick], listed)}").filter(line => not line.has(' '))
  expect unless_refused(settings, ["other"] + exceptions) == unless_refused(settings, ["other"])
}

test "the order of the list's lines changes nothing in a jumble" (
  jumbles: FewJumbles,
  picks: ShortJumble,
  seed: u64,
) {
  settings = settings_with("Zq", jumbles.map(each => jumbled(each, fragments)), 0)
  choices = listed + listed.map(rule => "!{rule}")
  var lines = ["token"] + picks.first_items(5).map(pick => jumbled([pick], choices))
  var rng = random.new(seed)
  before = unless_refused(settings, lines)
  rng.shuffle(edit lines)
  expect unless_refused(settings, lines) == before
}

// These run into the base64 beside them, or turn up in its characters by chance.
const near_base64: List<Text> = [
  "Basic ", "auth=", "tk7", "-", "/", "X19", "token=X19 ", "token=l ",
]

// Each step adds a fragment, or encodes the last few parts as one.
type Step = add(u8) | encode(Depth, codec.Base64Options)
type Steps = List<Step> where it.size <= 24

test "a jumble with base64 in it shows no secret when that's opened" (steps: Steps, depth: Depth) {
  choices = fragments + near_base64 + near_base64 + List.filled(8, "is Zq")
  var parts = List<Text>()
  for step in steps {
    match step {
      :add(pick) => parts.push(jumbled([pick], choices))
      :encode(more, options) => {
        last = parts.split_off(max(parts.size - more - 1, 0))
        parts.push(codec.base64_with(last.join(""), options))
      }
    }
  }

  settings = settings_with(`Zq", "tk7`, [parts.join("")], depth)
  rules = sensitive.parse("token")
  secrets = reading.outline(settings, rules).pieces
    .filter(
      piece => piece.is_secret and (piece.escaping is not :form or not piece.view.bytes.has(' '))
    )
    .map(piece => copy piece.view.bytes)
  result = scrub.scrub(settings, rules)
  for text in plain.strings_at(result.settings, "rest") + [result.report.utf8_lossy()] {
    expect plain.spelled(text, secrets).is_empty() and plain.in_base64(text, secrets).is_empty()
  }
}

test "damaged settings are refused or scrubbed, in little time" (position: u16, new_byte: u8?) {
  var settings =
    copy `{"token": [77, "Z\u0071"], /* c */ "a": "{\"b\": \"pg://u:p%40@h?token=x\"}"}`.bytes
  index = Int(position) % settings.size
  if new_byte is some(byte) { settings[index] = byte } else { settings.truncate(index) }
  _ = tasks.isolated(
    limits: tasks.Limits { cpu: :total(1s), memory: 1 << 28 },
    () => result_of(settings, "token").settings.size catch jsonc.SyntaxError(_) { 0 },
  )
}
