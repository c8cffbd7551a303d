import ./sensitive

// Returns the scrubbed settings, with each placeholder shortened to a form such as <1>.
fn scrubbed(settings: Str, list: Str = "password") -> Text {
  output = scrub(settings, sensitive.parse(list)).settings.utf8_lossy()
  output.replace("__SECRET_", "<").replace("__<", "><").replace("__", ">")
}

test "only the secret changes" {
  expect scrubbed("\u{FEFF}\{ // db\r\n\t\"password\" : \"zq\", /* é */ \"n\": 1.50E2, }\r\n")
    == "\u{FEFF}\{ // db\r\n\t\"password\" : \"<1>\", /* é */ \"n\": 1.50E2, }\r\n"
}

test "equal secrets share a placeholder, however they're spelled" {
  expect scrubbed(`[{"password": "z/q"}, {"password": "Z/q", "pass\u0077ord": "\u007a\/q"}]`)
    == `[{"password": "<1>"}, {"password": "<2>", "pass\u0077ord": "<1>"}]`
}

test "secrets stay different even if one is an escaping of another" {
  expect scrubbed(`{"password": ["z\nq", "z\\nq", "z%0Aq"], "x": ["z%0Aq", "z\\nq", "z\nq"]}`)
    == `{"password": ["<1>", "<2>", "<3>"], "x": ["<3>", "<2>", "<1>"]}`
}

test "every string and number below a sensitive key is a secret, unless it's empty" {
  expect scrubbed(`{"password": {"a": ["zq", 77, "", true, null]}, "b": "c"}`)
    == `{"password": {"a": ["<1>", "<2>", "", true, null]}, "b": "c"}`
}

test "a path selects one place" {
  expect scrubbed(`{"a": [null, {"k": "zq"}, {"k": "y"}], "k": "x"}`, "$.a[1].k")
    == `{"a": [null, {"k": "<1>"}, {"k": "y"}], "k": "x"}`
}

test "copies are replaced in values, keys and comments, before the secret and after it" {
  expect scrubbed(`{"a": "Bearer zq!", "password": "zq", "zq": /* was zq */ "%7Aq"}`)
    == `{"a": "Bearer <1>!", "password": "<1>", "<1>": /* was <1> */ "<1>"}`
}

test "a number with a copy in it becomes a string" {
  expect scrubbed(`{"password": "77", "a": [77, -7705.77, 7]}`)
    == `{"password": "<1>", "a": ["<1>", "-<1>05.<1>", 7]}`
}

test "overlapping copies leave nothing of either secret" {
  expect scrubbed(`{"password": ["zqx", "qxy", "qx"], "a": "zqxy"}`)
    == `{"password": ["<1>", "<2>", "<3>"], "a": "<1><2>"}`
}

test "a copy that was pasted in without escaping is replaced, with whole escapes" {
  expect scrubbed(`{"password": ["z\\nq", "tzq"], "a": "z\nq x\tzq"}`)
    == `{"password": ["<1>", "<2>"], "a": "<1> x<2>"}`
}
