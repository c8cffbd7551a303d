import json

fn View.peeled(self, escaping: Escaping) -> View { @decode(@whole(), escaping) }

fn decoded(text: Str, escaping: Escaping) -> Text {
  bytes = View.of_text(text).peeled(escaping).bytes
  expect unescape(text, escaping) == bytes
  bytes.utf8_lossy()
}

test "each kind of escaping is undone once" {
  expect decoded(`\\n\n\"\/\'\u00e9\ud83d\ude00`, :backslash) == "\\n\n\"/'é😀"
  expect decoded("%2541+%c3%A9", :percent) == "%41+é"
  expect decoded("a+b%2B", :form) == "a b+"
  expect decoded("a}}}}b}''", :doubled('}')) == "a}}b}''"
}

test "what isn't an escape stands for itself" {
  text = each(`C:\dir\u12\`, "100%able %C3 %4 %")
  expect decoded(text, each(Escaping.backslash, Escaping.percent)) == text
}

test "different halves of surrogate pairs stay different" {
  expect View.of_text(`\ud800`).peeled(:backslash).bytes
    != View.of_text(`\ud801`).peeled(:backslash).bytes
}

test "decoding undoes the standard library's encoders" (text: Text) {
  expect decoded(json.quote(text), :backslash) == "\"{text}\""
  expect decoded(text.percent_encode(), :percent) == text
  expect decoded(text.percent_encode(space_is_plus: true), :form) == text
}

test "a byte is traced to the file through several layers" {
  view = View.of_text(`a%5C\u0022b`).peeled(:backslash).peeled(:percent).peeled(:backslash)
  expect view.bytes == `a"b`.bytes
  expect view.in_file(Span { start: 1, end: 2 }) == Span { start: 1, end: 10 }
  expect view.widen(Span { start: 2, end: 3 }) == Span { start: 1, end: 10 }
  expect view.widen(Span { start: 0, end: 1 }) == Span { start: 0, end: 1 }
}

test "an escaped quote decodes to a quote, and grows only linearly" {
  layer = each(Escaping.backslash, Escaping.percent)
  var quote = "\""
  for _ in 0..100 { quote = escape_quote(quote, layer) }
  expect quote.size <= 100 * 5 * longest_doubled_quote
  for _ in 0..100 { quote = decoded(quote, layer) }
  expect quote == "\""
}
