import ./helpers { nest, shortened }

test "only the secret changes" {
  expect shortened("\u{FEFF}\{ // db\r\n\t\"password\" : \"zq\", /* é */ \"n\": 1.50E2, }\r\n")
    == "\u{FEFF}\{ // db\r\n\t\"password\" : \"<1>\", /* é */ \"n\": 1.50E2, }\r\n"
}

test "equal secrets share a placeholder, however they're spelled" {
  expect shortened(`[{"password": "z/q"}, {"password": "Z/q", "pass\u0077ord": "\u007a\/q"}]`)
    == `[{"password": "<1>"}, {"password": "<2>", "pass\u0077ord": "<1>"}]`
}

test "secrets stay different even if one is an escaping of another" {
  expect shortened(`{"password": ["z\nq", "z\\nq", "z%0Aq"], "x": ["z%0Aq", "z\\nq", "z\nq"]}`)
    == `{"password": ["<1>", "<2>", "<3>"], "x": ["<3>", "<2>", "<1>"]}`
}

test "every string and number below a sensitive key is a secret, unless it's empty" {
  expect shortened(`{"password": {"a": ["zq", 77, "", true, null]}, "b": "c"}`)
    == `{"password": {"a": ["<1>", "<2>", "", true, null]}, "b": "c"}`
}

test "a path selects one place" {
  expect shortened(`{"a": [null, {"k": "zq"}, {"k": "y"}], "k": "x"}`, "$.a[1].k")
    == `{"a": [null, {"k": "<1>"}, {"k": "y"}], "k": "x"}`
}

test "copies are replaced in values, keys and comments, before the secret and after it" {
  expect shortened(`{"a": "Bearer zq!", "password": "zq", "zq": /* was zq */ "%7Aq"}`)
    == `{"a": "Bearer <1>!", "password": "<1>", "<1>": /* was <1> */ "<1>"}`
}

test "a key that the list spells out is kept, even if a secret is part of it" {
  expect shortened(`{"Password": "word", "a": "Password"}`, each("password", "*password*"))
    == `{"Password": "<1>", "a": "Pass<1>"}`
}

test "a copy is replaced however many times its quotes were doubled" {
  settings = [
    `{`,
    `  "token": "it's-9x",`,
    `  "note": "was it''s-9x or it''''s-9x or it''''''''s-9x but not its-9x"`,
    `}`,
  ]
  expected = [`{`, `  "token": "<1>",`, `  "note": "was <1> or <1> or <1> but not its-9x"`, `}`]
  expect shortened(settings.join("\n"), "token") == expected.join("\n")
}

test "a number with a copy in it becomes a string" {
  expect shortened(`{"password": "77", "a": [77, -7705.77, 7]}`)
    == `{"password": "<1>", "a": ["<1>", "-<1>05.<1>", 7]}`
}

test "overlapping copies leave nothing of either secret" {
  expect shortened(`{"password": ["zqx", "qxy", "qx"], "a": "zqxy"}`)
    == `{"password": ["<1>", "<2>", "<3>"], "a": "<1><2>"}`
}

test "a placeholder that's in use is skipped, and copies are found in numbers and keys" {
  settings = [
    `{`,
    `  // The old one was __SECRET_1__ in the last report.`,
    `  "pin": 4821,`,
    `  "account": 9948210,`,
    `  "token": ["ab-cd", "cd-ef"],`,
    `  "both": "ab-cd-ef",`,
    `  "user_ab-cd": "ann"`,
    `}`,
  ]
  expected = [
    `{`,
    `  // The old one was <1> in the last report.`,
    `  "pin": "<2>",`,
    `  "account": "99<2>0",`,
    `  "token": ["<3>", "<4>"],`,
    `  "both": "<3><4>",`,
    `  "user_<3>": "ann"`,
    `}`,
  ]
  expect shortened(settings.join("\n"), "token\n$.pin") == expected.join("\n")
}

test "a placeholder and its neighbor never spell a secret" {
  expect shortened(`{"password": ["zq", "_x"], "a": "zqx"}`)
    == `{"password": ["--hidden-b--", "--hidden-c--"], "a": "--hidden-b--x"}`
  expect shortened(`{"password": ["zq", "_x"], "a": "zq%78"}`)
    == `{"password": ["--hidden-b--", "--hidden-c--"], "a": "--hidden-b--%78"}`
  expect shortened(`{"password": ["zq", "x_", "--x"], "a": "xzqx"}`)
    == `{"password": ["~~B~~", "~~C~~", "~~D~~"], "a": "x~~B~~x"}`
  expect shortened(`{"password": ["zq", "x_", "--x", "~x"], "a": "xzqx"}`) fails NoPlaceholders {}
}

test "two placeholders together never spell a secret" {
  expect shortened(`{"password": ["zq", "___"], "a": "zqzq"}`)
    == `{"password": ["--hidden-b--", "--hidden-c--"], "a": "--hidden-b----hidden-b--"}`
}

test "another style is used if a secret is part of the usual one" {
  settings = [
    `{`,
    `  "token": "SECRET",`,
    `  "password": "password",`,
    `  "note": "TOP SECRET, not secret"`,
    `}`,
  ]
  expected = [
    `{`,
    `  "token": "--hidden-b--",`,
    `  "password": "--hidden-c--",`,
    `  "note": "TOP --hidden-b--, not secret"`,
    `}`,
  ]
  expect shortened(settings.join("\n"), "token\npassword") == expected.join("\n")
}

test "a nested number isn't put in quotes if they would spell a secret" {
  expect shortened(`{"password": [77, "\"1"], "a": "[177]"}`)
    == `{"password": ["<1>", "<2>"], "a": "[1<1>]"}`
}

test "a copy that was pasted in without escaping is replaced, with whole escapes" {
  expect shortened(`{"password": ["z\\nq", "tzq"], "a": "z\nq x\tzq"}`)
    == `{"password": ["<1>", "<2>"], "a": "<1> x<2>"}`
}

test "the mark after a copy that ends in a backslash is kept" {
  expect shortened(`{"password": "z\\\"q\\" /* (z\"q\) */}`) == `{"password": "<1>" /* (<1>) */}`
}

test "a copy is replaced under each kind of escape, even if it ends in a backslash" {
  settings = [
    `{`,
    `  "token": ["p@ss w/9", "k9\\"],`,
    `  "form": "https://h/?q=p%40ss+w%2F9&v=2",`,
    `  "twice": "see p%2540ss%2520w%252F9 too",`,
    `  "doc": "{\"old\": \"p\\u0040ss w\\/9\", \"dir\": \"k9\\\\\"}",`,
    `  "note": "was k9\\; not now",`,
    `}`,
  ]
  expected = [
    `{`,
    `  "token": ["<1>", "<2>"],`,
    `  "form": "https://h/?q=<1>&v=2",`,
    `  "twice": "see <1> too",`,
    `  "doc": "{\"old\": \"<1>\", \"dir\": \"<2>\"}",`,
    `  "note": "was <2>; not now",`,
    `}`,
  ]
  expect shortened(settings.join("\r\n"), "token") == expected.join("\r\n")
}

test "a document in a string is scrubbed at any depth, and stays valid" {
  depth = each(0..10)
  expect shortened(nest(`{"password": ["z\"q\\", 77], /* 77 */ "a": "xz\"q\\", "n": 177}`, depth))
    == nest(`{"password": ["<1>", "<2>"], /* <2> */ "a": "x<1>", "n": "1<2>"}`, depth)
}

test "a path goes on into a string" {
  expect shortened(nest(`{"k": "zq", "j": "y"}`, 2), "$.in.in.k")
    == nest(`{"k": "<1>", "j": "y"}`, 2)
}

test "a sensitive document is one secret, and so is each value in it" {
  expect shortened(`{"password": "{\"k\": \"zq\"}", "a": "{\"k\": \"zq\"}", "b": "zq"}`)
    == `{"password": "<1>", "a": "<1>", "b": "<2>"}`
}

test "a copy is replaced even if it runs across a nested document's punctuation" {
  expect shortened(`{"password": ["5,7", "8", "9]"], "a": "[5,789]"}`)
    == `{"password": ["<1>", "<2>", "<3>"], "a": "[<1>\"<2>\"<3>"}`
}

test "an escaped copy is replaced even if it runs across a nested document's punctuation" {
  expect shortened(`{"password": "{\"z/q\":true}", "a": "{\"z\\/q\":true}"}`)
    == `{"password": "<1>", "a": "<1>"}`
}

test "a copy that only shows once its neighbor is cut out is replaced" {
  expect shortened(`{"password": ["z%", "41B"], "a": "z%41%42"}`)
    == `{"password": ["<1>", "<2>"], "a": "<1><2>"}`
  expect shortened(`{"password": ["1q", "x%4"], "a": "%78%41q"}`)
    == `{"password": ["<1>", "<2>"], "a": "<2><1>"}`
}
