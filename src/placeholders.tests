// Returns the placeholders in the first style that has enough.
fn chosen(count: Size, secrets: [Str], text: Str = "") -> List<Text> {
  finder = Finder.new(secrets.map(secret => copy secret.bytes))
  Style.all
    .flat_map(style => choose(style, count, finder, used_in([text.bytes], style)) else [])
    .first_items(count)
    .map(name => copy name)
}

test "placeholders are numbered from one" {
  expect chosen(2, ["hunter2", "secret"]) == ["__SECRET_1__", "__SECRET_2__"]
  expect chosen(10, []).last() == "__SECRET_10__"
}

test "a placeholder that the file already has is skipped" {
  expect chosen(2, [], "a__SECRET_1__SECRET_3__") == ["__SECRET_2__", "__SECRET_4__"]
  expect chosen(1, ["SECRET"], "--hidden--hidden-b--") == ["--hidden-c--"]
  expect chosen(1, ["_", "e"], "~~~B~~") == ["~~C~~"]
}

test "no placeholder contains a secret" {
  expect chosen(2, ["1", "_3"]) == ["__SECRET_2__", "__SECRET_4__"]
  expect chosen(1, ["SECRET"]) == ["--hidden-b--"]
  expect chosen(1, ["_", "e"]) == ["~~B~~"]
  expect chosen(1, ["_", "e", "~"]).is_empty()
}

test "there are placeholders even if every short number is a secret" {
  numbers = List.filled_by(1000, number => "{number}")
  expect chosen(1000, numbers.map(number => number[..])).size == 1000
}
