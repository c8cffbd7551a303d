import ./helpers { report_of }

test "each replacement has a line, a path and a reason" {
  settings = [
    `{"a": [1, "{\"password\": \"zq\"}"],`,
    ` "b": {"url": "pg://u:yq@h?x=zq" /* yq */}}`,
  ].join("\n")
  expect report_of(settings, "password\n# unused\ntoken") == [
    "line 1: __SECRET_1__ at $.a[1].password (identified)",
    "line 2: __SECRET_2__ at $.b.url.password (identified)",
    "line 2: __SECRET_1__ at $.b.url (copy)",
    "line 2: __SECRET_2__ in a comment at $.b (copy)",
    "4 replacements",
    "nothing matched line 3 of the list",
  ]
}

test "a secret in a key doesn't reach a path, even escaped" {
  expect report_of(`{"x\u007a%71y": {"password": "zq"}}`)[..2] == [
    "line 1: __SECRET_1__ in the key $.x__SECRET_1__y (copy)",
    "line 1: __SECRET_1__ at $.x__SECRET_1__y.password (identified)",
  ]
}

test "lines are those of the scrubbed file" {
  expect report_of("/* z\nq */\n\{\"password\": \"z\\nq\"}")[1].starts_with("line 2:")
}

test "a secret that the report would spell by chance is masked" {
  expect report_of(`{"a": {"password": ["a.pass", "line"]}}`)[0]
    == "*** 1: __SECRET_1__ at $.***word[0] (identified)"
  secrets = Finder.new([copy "b".bytes, copy "a*".bytes, copy "*".bytes])
  expect without_secrets("abc".bytes, secrets).utf8() == "c"
}

test "an escaped copy in a key that the file keeps, or across a path's dot, is masked" {
  expect report_of(`{"pass\u0077ord": "password"}`)[0]
    == "line 1: __SECRET_1__ at $.*** (identified)"
  expect report_of(`{"password": "z.q", "\u007a": {"%71": "z.q"}}`)[1]
    == "line 1: __SECRET_1__ at $.*** (copy)"
}

test "an option's value is identified, and its rule has matched" {
  expect report_of(`{"a": "run --key zq", "b": ["--token", "yq"]}`, "a.key\nb[*].token") == [
    "line 1: __SECRET_1__ at $.a.--key (identified)",
    "line 1: __SECRET_2__ at $.b[1] (identified)",
    "2 replacements",
  ]
}

test "a pair's value has its own path, and its rule has matched if there is one" {
  settings = `{"a": [{"name": "token", "value": "zq"}, {"name": "pin"}]}`
  expect report_of(settings, "$.a[*].token\npin") == [
    "line 1: __SECRET_1__ at $.a[0].value (identified)",
    "1 replacement",
    "nothing matched line 2 of the list",
  ]
}

test "a run that shows a secret is masked" {
  // This is the base64 of "is z-q".
  expect without_secrets("at $.aXMgei1x.b".bytes, Finder.new([copy "z-q".bytes])).utf8()
    == "at $.***.b"
}
