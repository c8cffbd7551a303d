import json

fn outline(text: Str) -> Text {
  read_document(text).map(token => "{token.kind.name}:{text[token.start..token.end]}").join(" ")
}

test "tokens leave out quotes and comment markers" {
  expect outline(`{"a\"": [-1.5e3, null, "b",], /*c*/} //d`)
    == `open_object:{ key:a\" open_list:[ number:-1.5e3 literal:null string:b close:] `
      + `comment:c close:} comment:d`
}

test "an error says what's wrong and where" {
  expect outline("") fails SyntaxError { problem: :expected_value, offset: 0 }
  expect outline("[,]") fails SyntaxError { problem: :expected_value, offset: 1 }
  expect outline("[1 2]") fails SyntaxError { problem: :expected_comma, offset: 3 }
  expect outline("[1}") fails SyntaxError { problem: :expected_comma, offset: 2 }
  expect outline(`{a: 1}`) fails SyntaxError { problem: :expected_key, offset: 1 }
  expect outline(`{"a" 1}`) fails SyntaxError { problem: :expected_colon, offset: 5 }
  expect outline("1 2") fails SyntaxError { problem: :expected_end, offset: 2 }
  expect outline("1.") fails SyntaxError { problem: :bad_number, offset: 2 }
  expect outline(`"\u12"`) fails SyntaxError { problem: :bad_escape, offset: 1 }
  expect outline("\"a\nb\"") fails SyntaxError { problem: :control_character, offset: 2 }
  expect outline(`["a`) fails SyntaxError { problem: :unclosed_string, offset: 1 }
  expect outline("1 /*") fails SyntaxError { problem: :unclosed_comment, offset: 2 }
}

test "nesting has no limit" {
  expect read_document("[".repeat(100_000) + "]".repeat(100_000)).size == 200_000
}

test "accepts the same short texts as the standard library" {
  parts = ["\{", "}", "[", "]", ",", "\"a\":", "\"b\"", "0", "-1", "/**/ "]
  options = json.Options { allow_comments: true, allow_duplicates: true }
  for number in 0..100_000 {
    text = "{number}".bytes.map(digit => parts[digit - '0']).join("")
    is_accepted = (read_document(text).size > 0) catch _ { false }
    is_valid = {
      _ = json.parse_with(text, options)
      true
    } catch _ {
      false
    }

    expect (text, is_accepted) == (text, is_valid)
  }
}
