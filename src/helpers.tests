// The ways that the tests run `scrub`. Unless a test gives a list, it has just `password`.
import json
import ./scrub { Scrubbed }
import ./sensitive

pub fn result_of(settings: [u8], list: Str = "password") -> Scrubbed {
  scrub.scrub(settings, sensitive.parse(list))
}

pub fn scrubbed(settings: Str, list: Str = "password") -> Text {
  result_of(settings, list).settings.utf8_lossy()
}

// Returns the scrubbed settings, with each placeholder shortened to a form such as <1>.
pub fn shortened(settings: Str, list: Str = "password") -> Text {
  scrubbed(settings, list).replace("__SECRET_", "<").replace("__", ">")
}

// Returns the scrubbed settings, and expects the report to have none of the `hidden` texts.
pub fn scrubbed_hiding(hidden: [Str], settings: Str, list: Str) -> Text {
  result = result_of(settings, list)
  for text in hidden { expect not result.report.contains(text) }
  result.settings.utf8_lossy()
}

pub fn report_of(settings: Str, list: Str = "password") -> List<Text> {
  result_of(settings, list).report.utf8_lossy().lines().map(line => copy line)
}

// Scrubs a list that has an entry with the value in it, and then a copy of the value. If it's a
// secret both have to get one placeholder, and otherwise nothing may change. `entry` is given the
// value or its placeholder, and writes a comment, or an item with its comma. Returns the report.
pub fn expect_entry(value: Str, list: Str, is_secret: Bool, entry: fn(Str) -> Text) -> Text {
  settings = "[{entry(value)}\n{json.quote(value)}]"
  result = result_of(settings, list)
  expect result.settings.utf8_lossy()
    == if is_secret { "[{entry("__SECRET_1__")}\n\"__SECRET_1__\"]" } else { settings }
  expect not result.report.contains(value)
  result.report.utf8_lossy()
}

// This is `expect_entry` for a secret in the text of a string.
pub fn expect_replaced(secret: Str, list: Str, write: fn(Str) -> Text) {
  _ = expect_entry(secret, list, is_secret: true, value => "{json.quote(write(value))},")
}

pub type Picks = List<u8> where it.size <= 8

// Returns a drawn part of a secret. It's never an address itself, since that one's password would
// rightly be a second secret.
pub fn drawn(picks: [u8], alphabet: Str) -> Text {
  text = picks.map(pick => alphabet[Int(pick) % alphabet.size]).utf8_lossy()
  text.replace("@/", "@z/").replace("://", ":z//")
}

// Puts a document in a string of another, as many times as `depth` says.
pub fn nest(document: Str, depth: Int) -> Text {
  if depth == 0 { document } else { nest("\{\"in\": {json.quote(document)}}", depth - 1) }
}
