import codec
import ./sensitive

fn is_passed(settings: Str, secret: Str) -> Bool {
  has_none(settings, Finder.new([copy secret.bytes]), sensitive.parse("password"))
}

test "a secret is noticed in a string, a key or a comment, at any depth" {
  spelling = each("z/q", `z\/q`, `z\\\/q`, "z%2Fq", `z%5C\u00252Fq`)
  template = each(`["aXb"]`, `{"aXb": 1}`, "1 // aXb", "/* aXb */ 1")
  expect not is_passed(template.replace("X", spelling), "z/q")
  expect is_passed(template.replace("X", spelling), "z/y")
}

test "a secret is noticed in a number, and in the spelling of an escape" {
  expect not is_passed("[1770]", "77")
  expect not is_passed(`["\u0077"]`, "77")
}

test "the file's own punctuation and literals, and a listed key, may spell a secret" {
  expect is_passed(`{"pass\u0077ord": [true, "a"]}`, each("password", "true", "\"a", "]"))
  expect not is_passed(`{"a": "password"}`, "password")
  expect not is_passed(`{"my password": 1}`, "password")
}

test "a secret is noticed in base64, at any depth and under any escapes" {
  var text = "it is z/q"
  for _ in 0..each(1..4) { text = codec.base64(text.percent_encode()).percent_encode() }

  template = each(`["a\nX"]`, `{"X": 1}`, "1 // X", "/* X */ 1")
  expect not is_passed(template.replace("X", text), "z/q")
  expect is_passed(template.replace("X", text), "z/y")
}
