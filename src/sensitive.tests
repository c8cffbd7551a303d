// Returns whether the list matches the last of some nested keys.
fn selects(list: Str, keys: [Str]) -> Bool {
  rules = parse(list)
  var progress = rules.start()
  for key in keys { progress = rules.enter(progress, key) }
  progress.verdict() is :sensitive
}

test "a name matches a whole key at any depth, in any case" {
  expect selects("password", ["password"])
  expect selects("password", ["a", "0", "PassWord"])
  expect selects("CLÉ", ["clé"])
  expect selects("$schema", ["a", "$schema"])
  expect not selects("password", ["db_password"])
}

test "only a star is a wildcard" {
  expect selects("*password*", ["DB_PASSWORD_2"])
  expect selects(`a?\b`, [`a?\b`])
  expect not selects("a?", ["ab"])
}

test "a path starts at any depth, unless it begins with a dollar" {
  expect selects("db.key", ["prod", "db", "key"])
  expect not selects("db.key", ["db", "other", "key"])
  expect selects("$.db.key", ["db", "key"])
  expect not selects("$.db.key", ["prod", "db", "key"])
  expect not selects("$.key", ["", "key"])
  expect selects("$.hosts[*].key", ["hosts", "7", "key"])
  expect selects("$[1]", ["1"]) and not selects("$[1]", ["0"])
}

test "a flattened key acts like nested keys" {
  expect selects("password", ["spring.datasource.password"])
  expect selects("$.db.key", ["Db:Key"])
  expect selects("auth", ["auth[code]"])
}

test "a flattened key's last step keeps its case, and may be empty" {
  expect last_step(each("Auth", "a.b.Auth", "//host/:Auth", "a[Auth]")) == "Auth".bytes
  expect last_step(each("", "auth.", "auth[]")).is_empty()
}

test "comments and blank lines are skipped" {
  expect parse("\u{FEFF}# names\r\n\r\n  token \r\napi key").lines() == [3, 4]
  expect parse("# nothing\n") fails EmptyList {}
}

test "a rule that could only be a mistake is refused" {
  expect parse(each("a, b", `["a"]`, "a # b", "a // b")) fails InvalidLine {
    problem: :punctuation,
    ..,
  }

  expect parse(each("$..a", "**.a")) fails InvalidLine { problem: :any_depth, .. }
  expect parse("a\n$") fails InvalidLine { line: 2, problem: :no_name }
}

test "an exception is a rule after an exclamation mark and any blanks" {
  list = "*\n{each("!", " ! ", "!\t")}{each("db.key", "$.db.KEY", "k*")}"
  expect selects(list, ["db", "user"]) and not selects(list, ["db", "key"])
  expect selects(".!key\na!", [each("!key", "a!")])
}

test "the deepest step of a flattened key decides" {
  expect not selects("token\n!ttl", ["token.ttl"])
  expect selects("token\n!ttl", ["ttl:token"])
  expect not selects("token\n!tok*", ["token.file"])
}

test "an exception needs a rule after it, and another line to overrule" {
  expect parse("a\n{each("!", "! \t", "!$")}") fails InvalidLine { line: 2, problem: :no_name }
  expect parse(each("!!a", "! !a", "!!")) fails InvalidLine { problem: :double_negative, .. }
  expect parse(each("!a, b", "!# a")) fails InvalidLine { problem: :punctuation, .. }
  expect parse("# none\n!a\n!b") fails OnlyExceptions {}
}
