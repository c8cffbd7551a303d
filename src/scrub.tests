import json
import ./helpers { nest, shortened }

test "only the secret changes" {
  expect shortened("\u{FEFF}\{ // db\r\n\t\"password\" : \"zq\", /* é */ \"n\": 1.50E2, }\r\n")
    == "\u{FEFF}\{ // db\r\n\t\"password\" : \"<1>\", /* é */ \"n\": 1.50E2, }\r\n"
}

test "equal secrets share a placeholder, however they're spelled" {
  expect shortened(`[{"password": "z/q"}, {"password": "Z/q", "pass\u0077ord": "\u007a\/q"}]`)
    == `[{"password": "<1>"}, {"password": "<2>", "pass\u0077ord": "<1>"}]`
}

test "secrets stay different even if one is an escaping of another" {
  expect shortened(`{"password": ["z\nq", "z\\nq", "z%0Aq"], "x": ["z%0Aq", "z\\nq", "z\nq"]}`)
    == `{"password": ["<1>", "<2>", "<3>"], "x": ["<3>", "<2>", "<1>"]}`
}

test "every string and number below a sensitive key is a secret, unless it's empty" {
  expect shortened(`{"password": {"a": ["zq", 77, "", true, null]}, "b": "c"}`)
    == `{"password": {"a": ["<1>", "<2>", "", true, null]}, "b": "c"}`
}

test "a path selects one place" {
  expect shortened(`{"a": [null, {"k": "zq"}, {"k": "y"}], "k": "x"}`, "$.a[1].k")
    == `{"a": [null, {"k": "<1>"}, {"k": "y"}], "k": "x"}`
}

test "copies are replaced in values, keys and comments, before the secret and after it" {
  expect shortened(`{"a": "Bearer zq!", "password": "zq", "zq": /* was zq */ "%7Aq"}`)
    == `{"a": "Bearer <1>!", "password": "<1>", "<1>": /* was <1> */ "<1>"}`
}

test "a number with a copy in it becomes a string" {
  expect shortened(`{"password": "77", "a": [77, -7705.77, 7]}`)
    == `{"password": "<1>", "a": ["<1>", "-<1>05.<1>", 7]}`
}

test "overlapping copies leave nothing of either secret" {
  expect shortened(`{"password": ["zqx", "qxy", "qx"], "a": "zqxy"}`)
    == `{"password": ["<1>", "<2>", "<3>"], "a": "<1><2>"}`
}

test "a placeholder and its neighbor never spell a secret" {
  expect shortened(`{"password": ["zq", "_x"], "a": "zqx"}`)
    == `{"password": ["--hidden-b--", "--hidden-c--"], "a": "--hidden-b--x"}`
  expect shortened(`{"password": ["zq", "_x"], "a": "zq%78"}`)
    == `{"password": ["--hidden-b--", "--hidden-c--"], "a": "--hidden-b--%78"}`
  expect shortened(`{"password": ["zq", "x_", "--x"], "a": "xzqx"}`)
    == `{"password": ["~~B~~", "~~C~~", "~~D~~"], "a": "x~~B~~x"}`
  expect shortened(`{"password": ["zq", "x_", "--x", "~x"], "a": "xzqx"}`) fails NoPlaceholders {}
}

test "two placeholders together never spell a secret" {
  expect shortened(`{"password": ["zq", "___"], "a": "zqzq"}`)
    == `{"password": ["--hidden-b--", "--hidden-c--"], "a": "--hidden-b----hidden-b--"}`
}

test "a nested number isn't put in quotes if they would spell a secret" {
  expect shortened(`{"password": [77, "\"1"], "a": "[177]"}`)
    == `{"password": ["<1>", "<2>"], "a": "[1<1>]"}`
}

test "a copy that was pasted in without escaping is replaced, with whole escapes" {
  expect shortened(`{"password": ["z\\nq", "tzq"], "a": "z\nq x\tzq"}`)
    == `{"password": ["<1>", "<2>"], "a": "<1> x<2>"}`
}

test "the mark after a copy that ends in a backslash is kept" {
  expect shortened(`{"password": "z\\\"q\\" /* (z\"q\) */}`) == `{"password": "<1>" /* (<1>) */}`
}

test "a document in a string is scrubbed at any depth, and stays valid" {
  depth = each(0..10)
  expect shortened(nest(`{"password": ["z\"q\\", 77], /* 77 */ "a": "xz\"q\\", "n": 177}`, depth))
    == nest(`{"password": ["<1>", "<2>"], /* <2> */ "a": "x<1>", "n": "1<2>"}`, depth)
}

test "a path goes on into a string" {
  expect shortened(nest(`{"k": "zq", "j": "y"}`, 2), "$.in.in.k")
    == nest(`{"k": "<1>", "j": "y"}`, 2)
}

test "a sensitive document is one secret, and so is each value in it" {
  expect shortened(`{"password": "{\"k\": \"zq\"}", "a": "{\"k\": \"zq\"}", "b": "zq"}`)
    == `{"password": "<1>", "a": "<1>", "b": "<2>"}`
}

test "a copy is replaced even if it runs across a nested document's punctuation" {
  expect shortened(`{"password": ["5,7", "8", "9]"], "a": "[5,789]"}`)
    == `{"password": ["<1>", "<2>", "<3>"], "a": "[<1>\"<2>\"<3>"}`
}

test "an escaped copy is replaced even if it runs across a nested document's punctuation" {
  expect shortened(`{"password": "{\"z/q\":true}", "a": "{\"z\\/q\":true}"}`)
    == `{"password": "<1>", "a": "<1>"}`
}

test "a copy that only shows once its neighbor is cut out is replaced" {
  expect shortened(`{"password": ["z%", "41B"], "a": "z%41%42"}`)
    == `{"password": ["<1>", "<2>"], "a": "<1><2>"}`
  expect shortened(`{"password": ["1q", "x%4"], "a": "%78%41q"}`)
    == `{"password": ["<1>", "<2>"], "a": "<2><1>"}`
}

test "a connection string's password and listed settings are secrets" {
  expect shortened(
    `["Uid=ann;Pwd=\"z\"\"q\";Key=yq", "h?a%5Bkey%5D=x%26q&b=c", "z\"q yq x&q"]`,
    "key",
  ) == `["Uid=ann;Pwd=\"<1>\";Key=<2>", "h?a%5Bkey%5D=<3>&b=c", "<1> <2> <3>"]`
}

test "a path goes on into a connection string" {
  expect shortened(`{"a": "h?sig=zq", "b": "h?sig=yq"}`, "$.a.sig")
    == `{"a": "h?sig=<1>", "b": "h?sig=yq"}`
}

test "a quoted setting is opened in turn" {
  expect shortened(`["a=b;Inner='c=d;Password=''z''''q'';Old=''z''''q''';e=f", "z'q"]`)
    == `["a=b;Inner='c=d;Password=''<1>'';Old=''<1>''';e=f", "<1>"]`
}

test "a plus in a query is read as whichever secret is known" {
  secret = each("z q", "z+q")
  expect shortened("\{\"a\": \"h?password=z+q\", \"password\": \"{secret}\"}")
    == `{"a": "h?password=<1>", "password": "<1>"}`
}

test "only the password of a sensitive connection string is followed" {
  expect shortened(`{"dsn": "Server=db;Name='ann';Password=zq", "a": "db ann zq"}`, "dsn")
    == `{"dsn": "<1>", "a": "db ann <2>"}`
}

test "a setting that's been commented out is still a secret" {
  expect shortened(`{/* "password": "z\"q", */ "a": "z\"q"} // password: y q`)
    == `{/* "password": "<1>", */ "a": "<1>"} // password: <2>`
  expect shortened(`{"password": {/* "old": 77, "on": true */}}`)
    == `{"password": {/* "old": "<1>", "on": true */}}`
}

test "members are found in text that isn't valid JSON" {
  expect shortened(json.quote(`sent {"db": {"k": ["zq"]}, 'k' : 'x', db.k: "yq"} twice`), "db.k")
    == json.quote(`sent {"db": {"k": ["<1>"]}, 'k' : 'x', db.k: "<2>"} twice`)
  expect shortened(json.quote(`{"a": {"dsn":"u:yq@tcp(h)","password": "z q`))
    == json.quote(`{"a": {"dsn":"u:<1>@tcp(h)","password": "<2>`)
}

test "a quoted passage in a command line is opened" {
  expect shortened(
    json.quote(`psql "host=h password=zq" -c zq; curl -d "{\"password\": \"y\\\"q\"}"`)
  ) == json.quote(`psql "host=h password=<1>" -c <1>; curl -d "{\"password\": \"<2>\"}"`)
}

test "JSON that's been escaped too often is opened" {
  expect shortened(json.quote(`{\\\"password\\\": \\\"zq\\\"} zq`))
    == json.quote(`{\\\"password\\\": \\\"<1>\\\"} <1>`)
  expect shortened(json.quote(`run password=\"z q\" now`)) == json.quote(`run password=\"<1>\" now`)
}

test "a document or an address that's percent-encoded is opened, and stays valid" {
  expect shortened(`["h?a=%7B%22password%22%3A+77%7D&b=pg%253A%252F%252Fu%253Azq%2540h", "zq"]`)
    == `["h?a=%7B%22password%22%3A+%22<1>%22%7D&b=pg%253A%252F%252Fu%253A<2>%2540h", "<2>"]`
}

test "a percent-encoded list of numbers is opened, and stays valid" {
  expect shortened(`{"password": 77, "a": "h?b=%5B1%2C77%5D&c=%5B77"}`)
    == `{"password": "<1>", "a": "h?b=%5B1%2C%22<1>%22%5D&c=%5B<1>"}`
}

test "a key that the list spells out is kept, even if a secret is part of it" {
  expect shortened(`{"Password": "word", "a": "Password"}`, each("password", "*password*"))
    == `{"Password": "<1>", "a": "Pass<1>"}`
}

test "a long series of sensitive names is one secret" {
  expect shortened(json.quote("PASSWORD=" + "password=".repeat(20_000))) == `"PASSWORD=<1>"`
}

test "part of a password that looks like a passage or a member isn't another secret" {
  password = each(`Z"\";\""Z`, `Z 'a':';' Z`)
  expect shortened("\{\"password\": {json.quote(password)}, \"a\": \"b;c\"}")
    == `{"password": "<1>", "a": "b;c"}`
}

test "a setting is found however its name and its equals sign are written" {
  (before, after) = each(
    ("Server = db; Password = ", "; Port = 1"),
    ("Server=db;\nUid=ann;\nPwd=", ""),
    ("java -Dtoken=", " app"),
    ("dotnet run --Db:Key=", ""),
    (`sent {"cl\u00e9": "`, `"}`),
  )
  expect shortened(json.quote("{before}z=q{after}"), "token\ndb.key\nclé")
    == json.quote("{before}<1>{after}")
}

test "a value in quotes ends at its quote, whatever punctuation follows" {
  expect shortened(`{} // Run it with password="z q".`) == `{} // Run it with password="<1>".`
  expect shortened(`["echo password='z q'|tee", "z q"]`) == `["echo password='<1>'|tee", "<1>"]`
}

test "an encoded document's secret may have an apostrophe, which JavaScript doesn't encode" {
  expect shortened(`["h?a=%7B%22password%22%3A%22z'q%22%7D", "z'q"]`)
    == `["h?a=%7B%22password%22%3A%22<1>%22%7D", "<1>"]`
}

test "a block that's been commented out line by line keeps its paths" {
  expect shortened("\{\n// \"db\": \{\n//   \"key\": \"zq\"\n// },\n// \"key\": \"y\"\n}", "db.key")
    == "\{\n// \"db\": \{\n//   \"key\": \"<1>\"\n// },\n// \"key\": \"y\"\n}"
}

test "an item that's been commented out is still an item" {
  expect shortened(`{"password": [/* "zq", 77, */ "yq" /* the "main" one, from 2024 */]}`)
    == `{"password": [/* "<1>", "<2>", */ "<3>" /* the "main" one, from 2024 */]}`
  expect shortened(`{"a": [/* {"key": "zq"}, */ {"key": "yq"}]}`, "$.a[*].key")
    == `{"a": [/* {"key": "<1>"}, */ {"key": "<2>"}]}`
}

test "a listed key's values are secrets even if they aren't valid JSON" {
  expect shortened(json.quote(`{"password": {"a": "zq", "b": ["yq`))
    == json.quote(`{"password": {"a": "<1>", "b": ["<2>`)
  expect shortened(`"{'password': ['zq'], 'a': ['y']}"`) == `"{'password': ['<1>'], 'a': ['y']}"`
  expect shortened(`{} // password: {z9!q`) == `{} // password: <1>`
}

test "a bare value leaves out the comma and the brackets that end it" {
  settings = [
    `{`,
    `  "last": "Db{user=ann, password=pw-23}",`,
    `  "first": "Db{password=pw-24, user=ann}",`,
    `  "inner": "Pool[Db(password=a)b9)]",`,
    `  "alone": "password=k7}",`,
    `  "note": "pw-23 pw-24 a)b9 k7} k7"`,
    `}`,
  ]
  expected = [
    `{`,
    `  "last": "Db{user=ann, password=<1>}",`,
    `  "first": "Db{password=<2>, user=ann}",`,
    `  "inner": "Pool[Db(password=<3>)]",`,
    `  "alone": "password=<4>",`,
    `  "note": "<1> <2> <3> <4> k7"`,
    `}`,
  ]
  expect shortened(settings.join("\n"), "token") == expected.join("\n")
}

test "brackets are followed into an escaped passage, but not into another string or comment" {
  expect shortened(`["(see password%3Dzq)", "zq"]`) == `["(see password%3D<1>)", "<1>"]`
  expect shortened(`["Db(a='password=zq)')" /* Db( */ /* password=yq) */]`)
    == `["Db(a='password=<1>')" /* Db( */ /* password=<2> */]`
}

test "brackets may have no secret in them" {
  settings = json.quote(each("Db\{password=}", "Db\{password=, user=ann}", "Db(password: null)"))
  expect shortened(settings) == settings
}

test "a secret is found in text that still has JSON's escapes" {
  settings = [
    `{`,
    `  // It called https://h/?x=1\u0026token=tk-43\u0026y=2 once.`,
    `  "db": "postgres:\\/\\/app:pw-31@db\\/shop",`,
    `  "url": "https://h/?x=1\\u0026token=tk-44\\u0026y=2",`,
    `  "body": "{\\u0022token\\u0022:\\u0022tk-55\\u0022}",`,
    `  "note": "tk-43 pw-31 tk-44 tk-55"`,
    `}`,
  ]
  expected = [
    `{`,
    `  // It called https://h/?x=1\u0026token=<1>\u0026y=2 once.`,
    `  "db": "postgres:\\/\\/app:<2>@db\\/shop",`,
    `  "url": "https://h/?x=1\\u0026token=<3>\\u0026y=2",`,
    `  "body": "{\\u0022token\\u0022:\\u0022<4>\\u0022}",`,
    `  "note": "<1> <2> <3> <4>"`,
    `}`,
  ]
  expect shortened(settings.join("\n"), "token") == expected.join("\n")
}

test "a number among escaped quotes gets quotes like them" {
  expect shortened(`{} // {\u0022password\u0022: 77}`)
    == `{} // {\u0022password\u0022: \u0022<1>\u0022}`
  expect shortened(`{} // a\/b "password": 77`) == `{} // a\/b "password": "<1>"`
}

test "a series of comments keeps its paths through JSON's escapes" {
  lines = [`{} // \u0022db\u0022: {`, `// \u0022key\u0022: \u0022zq\u0022`, `// }, "key": "y"`]
  expect shortened(lines.join("\n"), "db.key") == lines.join("\n").replace("zq", "<1>")
}

test "an escape that belongs to a quoted secret doesn't end it" {
  (before, after) =
    each((`"password": "`, `"`), (`Server=db;Password="`, `";`), (`"password": "`, ""))
  expect shortened("\{} // a\\/b {before}z\\u0022 q{after}") == "\{} // a\\/b {before}<1>{after}"
}

test "a password that only looks escaped keeps one placeholder, and its other backslashes" {
  expect shortened(`{"password": "z\\/q", "a": "Server=db;Password=z\\/q", "b": "z/q"}`)
    == `{"password": "<1>", "a": "Server=db;Password=<1>", "b": "z/q"}`
  password = each(`z\tq`, `z\/\tq`, `z\\\tq`, `z\/q\`)
  expect shortened(json.encode(["a\\/b password={password}", "{password},".percent_encode()]))
    == json.encode([`a\/b password=<1>`, "<1>%2C"])
}

test "a copy is replaced however many times its quotes were doubled" {
  settings = [
    `{`,
    `  "token": "it's-9x",`,
    `  "note": "was it''s-9x or it''''s-9x or it''''''''s-9x but not its-9x"`,
    `}`,
  ]
  expected = [`{`, `  "token": "<1>",`, `  "note": "was <1> or <1> or <1> but not its-9x"`, `}`]
  expect shortened(settings.join("\n"), "token") == expected.join("\n")
}

test "a listed name may have a space or a dollar sign" {
  settings = [
    `{`,
    `  // api key: sk-66`,
    `  // sort key: name`,
    `  "url": "https://h/x?$key=sk-77&key=id",`,
    `  "note": "sk-66 sk-77"`,
    `}`,
  ]
  expected = [
    `{`,
    `  // api key: <1>`,
    `  // sort key: name`,
    `  "url": "https://h/x?$key=<2>&key=id",`,
    `  "note": "<1> <2>"`,
    `}`,
  ]
  expect shortened(settings.join("\n"), "api key\n$key") == expected.join("\n")
}

test "a rule with no space doesn't take a sentence for a name" {
  settings = `{} // The token expires at: noon`
  expect shortened(settings, "*token*\napi key") == settings
  expect shortened(`{} // An old api key of mine: zq`, "*api key*")
    == `{} // An old api key of mine: <1>`
}

test "a name is still found after a dollar sign that isn't listed" {
  expect shortened(`"run $token=zq"`, "token") == `"run $token=<1>"`
}

test "undoing pasted escapes doesn't make a plain quote look escaped" {
  expect shortened(`{} // a\/b C:\\"password":zq`) == `{} // a\/b C:\\"password":<1>`
}

test "a rule with a star doesn't take the words after a value" {
  settings = [
    `{`,
    `  // Set DB_PASSWORD=pw-17 before you start.`,
    `  "run": "docker run -e API_TOKEN=tk-77 shop",`,
    `  "start": "export TOKEN=tk-88 && npm start",`,
    `  "note": "pw-17, tk-77 and tk-88"`,
    `}`,
  ].join("\n")
  expect shortened(settings, "*token*\n*password*")
    == settings.replace("pw-17", "<1>").replace("tk-77", "<2>").replace("tk-88", "<3>")
}

test "an escaped quote doesn't hide a later secret in quotes" {
  settings = [
    `{`,
    `  "cmd": "app --opt={\\\"a\\\":1} --password \"pw-17\" --x",`,
    `  "script": "echo \\\"Starting\\\"\nexport PASSWORD=\"pw-23\"\nrun --token \"tk-77\"\n",`,
    `  "note": "pw-17 pw-23 tk-77"`,
    `}`,
  ].join("\n")
  expect shortened(settings, "token")
    == settings.replace("pw-17", "<1>").replace("pw-23", "<2>").replace("tk-77", "<3>")
}

test "a switch isn't a secret" {
  settings = [
    `{`,
    `  "ado": "Host=db;AllowEmptyPassword=true;Encrypt=true",`,
    `  "net": "Host=db;SavePassword=False;Pooling=False",`,
    `  "cmd": "run --require-password=false --ask-password true --password true-17",`,
    `  "log": "Db{user=ann, password=null}",`,
    `  "doc": "{\"debug\":false,\"on\":true,\"proxy\":null}"`,
    `}`,
  ].join("\n")
  expect shortened(settings, "token") == settings.replace("true-17", "<1>")
}

test "the escape after a secret that ends in an encoded backslash stays" {
  settings = [
    `{`,
    `  "job": "https://h/?c=deploy%20--token%20tk-81%20--fast&v=2",`,
    `  "pasted": "https://h/?x=1\\u0026token=ab%5C\\u0026v=2",`,
    `  "note": "was tk-81"`,
    `}`,
  ].join("\n")
  expect shortened(settings, "token") == settings.replace("tk-81", "<1>").replace("ab%5C", "<2>")
}
