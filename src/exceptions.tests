import codec { base64 }
import json
import ./helpers { report_of, scrubbed, shortened }

// Returns the shortened settings, which have to be the same if the list's lines are reversed.
fn in_either_order(settings: Str, list: Str) -> Text {
  expect scrubbed(settings, list.lines().reversed().join("\n")) == scrubbed(settings, list)
  shortened(settings, list)
}

// Returns the lines of the list that the report says matched nothing.
fn unmatched(settings: Str, list: Str) -> List<Int> {
  report_of(settings, list).filter_map(line => {
    line.strip_prefix("nothing matched line ")?.cut(' ').0.to_int()
  })
}

test "an excepted value is kept, and its copies aren't hunted" {
  settings = [
    `{`,
    `  "Jwt": { "Token": "tk-77", "TokenLifetimeMinutes": 30 }, // half an hour`,
    `  "Port": 3000,`,
    `  "Header": "Bearer tk-77"`,
    `}`,
  ].join("\n")
  list = "*token*\n!TokenLifetimeMinutes\n"
  expect in_either_order(settings, list) == settings.replace("tk-77", "<1>")
  expect report_of(settings, list).last() == "2 replacements"
}

test "a deeper rule overrules an exception" {
  settings = [
    `{`,
    `  "PasswordPolicy": { "MinLength": 8, "Banned": ["qwerty"], "DefaultPassword": "dp-41" },`,
    `  "PasswordPolicy:MaxAgeDays": 90,`,
    `  "Smtp": { "Password": "pw-17", "Port": 587 }`,
    `}`,
  ].join("\n")
  expect in_either_order(settings, "!passwordpolicy\n*password*\n")
    == settings.replace("dp-41", "<1>").replace("pw-17", "<2>")
}

test "an exception overrules a rule that's no deeper" {
  settings = [
    `{`,
    `  "credentials": { "user": "ann", "pass": "pw-17" },`,
    `  "servers": [{ "key": "ka-51" }, { "key": "kb-62" }, { "key": "demo" }]`,
    `}`,
  ].join("\n")
  list = "credentials\n! credentials.user\n$.servers[*].key\n!$.servers[1]\n!$.servers[2].key\n"
  expect in_either_order(settings, list)
    == settings.replace("pw-17", "<1>").replace("ka-51", "<2>").replace("kb-62", "<3>")
  expect unmatched(settings, list).is_empty()
}

test "a sensitive string is replaced whole, but an excepted value in it isn't a further secret" {
  document = `{"ttl": 30, "key": "tk-77"}`
  token = each(json.quote(document), json.quote(base64(document)))
  expect in_either_order(
    "\{\"token\": {token}, \"port\": 3000, \"note\": \"was tk-77\"}",
    "token\n!ttl\n",
  ) == `{"token": "<1>", "port": 3000, "note": "was <2>"}`
}

test "a password in an address or a setting is a secret whatever the list says" {
  settings = [
    `{`,
    `  "url": "postgres://app:pw-17@db/shop",`,
    `  "ado": "Server=db;Password=pw-29;Port=5432",`,
    `  "password": "ask Ann"`,
    `}`,
  ].join("\n")
  list = "*password*\n!password\n!region\n"
  expect in_either_order(settings, list) == settings.replace("pw-17", "<1>").replace("pw-29", "<2>")
  expect unmatched(settings, list) == [3]
}

test "so are a login, and a user who has no password" {
  expect in_either_order(`{"a": "https://zq@h", "auth": "YXBwOnB3LTE3"}`, "token\n!*")
    == "\{\"a\": \"https://<1>@h\", \"auth\": \"{base64("app:__SECRET_2__")}\"}"
}

test "an exception keeps no copy of a secret, in its value or its key" {
  expect in_either_order(`{"token": "zq", "ttl": "a zq", "zq": 1}`, "token\n!ttl\n!zq")
    == `{"token": "<1>", "ttl": "a <1>", "<1>": 1}`
}

// Scrubs one string, with `*token*` and these lines.
fn text_with(lines: Str, text: Str) -> Text {
  json.decode<Text>(in_either_order(json.quote(text), "*token*\n{lines}"))
}

test "an exception matches a setting however its name is read" {
  setting = each(
    "https://h/?token_ttl=30&token=zq",
    "export token_ttl=30 token=zq",
    "run --token_ttl=30 --token=zq",
    "java -Dtoken_ttl=30 -Dtoken=zq",
    `run token_ttl="30" token="zq"`,
    "token_ttl: 30\ntoken: zq",
    "'token_ttl': 30x, 'token': zq",
    "Jwt:Token:Ttl=30;Token=zq",
    "Server=db;Token Life=30;Token=zq",
    "the token life: 30\ntoken: zq",
    "https://h/?$token=30&token=zq",
  )
  expect text_with("!token_ttl\n!jwt.token.ttl\n!token life\n!$token", setting)
    == setting.replace("zq", "<1>")
}

test "a longer name's exception overrules the rule for its last word" {
  expect text_with("!csrf token", "// csrf token: 30\napi token: zq")
    == "// csrf token: 30\napi token: <1>"
  expect text_with("!csrf token", `run csrf token="30" token=zq`) == `run csrf token="30" token=<1>`
  expect text_with("!csrf *", "Csrf Token=30;Token=zq") == "Csrf Token=30;Token=<1>"
  expect text_with("!csrf*", "Csrf Token=30;Token=zq") == "Csrf Token=<1>;Token=<2>"
}

test "an exception for other words in front doesn't give up a secret" {
  text = each("run --no-ttl --token=zq", "MODE=ttl TOKEN=zq", "raise the ttl and set token=zq")
  expect text_with("!*ttl*", text) == text.replace("zq", "<1>")
  expect text_with("!*ttl*\ndb.key", `ttl db='{"key": "zq"}'`) == `ttl db='{"key": "<1>"}'`
}

test "a kept value isn't part of the next setting's name" {
  text = "TOKEN_URL=https://h/token PORT=3000"
  expect text_with("!token_url", text) == text
  option = each("run --token-ttl 45 --port=3000", "run --token-ttl a=b")
  expect text_with("!token-ttl", option) == option
  expect text_with("!ttl", "ttl=30, Token Value=zq") == "ttl=30, Token Value=<1>"
}

test "a kept value doesn't hide a secret that's in it, or that runs on past it" {
  (before, secret, after) = each(
    ("token_url=pg://u:", "z;q=1", "@h"),
    ("?token_url=pg://u:", "z#q", "@h"),
    ("pg://u:", "z;token_url=q", "@h"),
    ("token_url: none, 'key': '", "zq", "'"),
    ("token_url=https://h/?token=", "zq", ""),
  )
  expect text_with("!token_url\n$.key", before + secret + after) == "{before}<1>{after}"
}

test "an exception keeps a member of a sensitive block that's commented out" {
  settings = `[/* "db": {"user": "ann", "ids": [70, 81], sort key: "name", "pass": "zq" */]`
  expect in_either_order(settings, "db\n!user\n!ids[0]\n!sort key")
    == settings.replace("81", `"<1>"`).replace("zq", "<2>")
}

test "every line that matched a name in free text has matched, whichever decided" {
  expect unmatched(`"run token_ttl=30"`, "*token*\n!token_ttl\n*ttl\n!other") == [4]
  expect unmatched(`"run db.token=zq"`, "*token*\n!db").is_empty()
  expect unmatched(`"Server=db;Access Token=zq"`, "*token*\n*access*").is_empty()
  expect unmatched(`"sort key: name"`, "key\n!sort key").is_empty()
  expect unmatched(`"a=1\nb: 2\nc:\nd:4\ne: true"`, "x\n!a\n!b\n!c\n!d\n!e") == [1, 5, 6]
  expect unmatched(`{"a": "[70, 81"}`, "x\n!a[1]") == [1]
}

test "an exception matches in a query, an option, a pair and base64" {
  settings = [
    `{`,
    `  "url": "https://idp/a?token_ttl=30&token=tk-11",`,
    `  "cmd": "deploy --token-ttl 45 --token tk-22",`,
    `  "env": [{ "name": "TOKEN_TTL", "value": "60" }, { "name": "TOKEN", "value": "tk-44" }],`,
    `  "doc": "eyJ0b2tlblR0bCI6IDkwLCAidG9rZW4iOiAidGstNzcifQ=="`,
    `}`,
  ]
  expected = [
    `{`,
    `  "url": "https://idp/a?token_ttl=30&token=<1>",`,
    `  "cmd": "deploy --token-ttl 45 --token <2>",`,
    `  "env": [{ "name": "TOKEN_TTL", "value": "60" }, { "name": "TOKEN", "value": "<3>" }],`,
    `  "doc": "eyJ0b2tlblR0bCI6IDkwLCAidG9rZW4iOiAiX19TRUNSRVRfNF9fIn0="`,
    `}`,
  ]
  expect in_either_order(settings.join("\n"), "*token*\n!*ttl\n") == expected.join("\n")
  expect unmatched(settings.join("\n"), "*token*\n!*ttl\n").is_empty()
}

test "an option's or a pair's name is deeper than its list, and as deep as its value" {
  settings = `{"a": ["--token", "zq"], "b": [{"name": "App:Token", "value": "yq"}]}`
  expect in_either_order(settings, "token\n!a\n!b[0]")
    == settings.replace("zq", "<1>").replace("yq", "<2>")
  expect in_either_order(settings, "token\n!$.a[1]\n!$.b[0].value") == settings
  expect in_either_order(settings, "a[1]\nvalue\n!token") == settings
  expect in_either_order(settings, "value\n!app") == settings.replace("yq", "<1>")
  expect unmatched(settings, "a.*.token\nb.*.app.token\n!a[1]\n!value").is_empty()
}

test "an excepted option or pair is kept inside a sensitive list" {
  expect in_either_order(`{"a": ["--ttl", 30, "zq", {"value": 60, "name": "TTL"}]}`, "a\n!ttl")
    == `{"a": ["<1>", 30, "<2>", {"value": 60, "name": "<3>"}]}`
}

test "the deepest match decides inside a pair's value, unless that's a password" {
  pair = `{"name": "NAME", "value": {"ttl": 30, "token": "zq", "x": "yq"}}`
  expect in_either_order(pair.replace("NAME", "TOKEN"), "token\n!ttl")
    == `{"name": "TOKEN", "value": {"ttl": 30, "token": "<1>", "x": "<2>"}}`
  expect in_either_order(pair.replace("NAME", "TTL"), "token\n!ttl")
    == `{"name": "TTL", "value": {"ttl": 30, "token": "<1>", "x": "yq"}}`
  expect in_either_order(pair.replace("NAME", "PASSWORD"), "token\n!*")
    == `{"name": "PASSWORD", "value": {"ttl": "<1>", "token": "<2>", "x": "<3>"}}`
}

test "no exception keeps the password of an option or a pair" {
  settings = each(
    `"run --password zq"`,
    `["--db-password", "zq"]`,
    `{"key": "ttl", "name": "PWD", "value": "zq"}`,
    `{"name": "PWD", "key": "ttl", "value": "zq"}`,
    `{"name": "PWD" /* "name": "ttl", "value": "zq" */}`,
    `{"name": "PWD" /* "name": "token", "value": "zq" */}`,
    `{"name": "PWD" /* value: zq */}`,
  )
  expect in_either_order(settings, "token\n!*") == settings.replace("zq", "<1>")
}

test "an excepted value in a password's string isn't a further secret" {
  expect in_either_order(
    `[{"name": "PWD", "value": "{\"ttl\": 30, \"a\": 77}"}, 3077]`,
    "token\n!ttl",
  ) == `[{"name": "PWD", "value": "<1>"}, "30<2>"]`
}

test "an exception has matched an option or a pair just if that has a value" {
  settings = `["run --a 1 --b", ["--c", 1, "--d"], {"name": "e", "value": 1}, {"name": "f"}]`
  expect unmatched(settings, "x\n!a\n!b\n!c\n!d\n!e\n!f") == [1, 3, 5, 7]
  expect unmatched(`{"name": "db_token" /* value: 1 */}`, "*token\n!db_token").is_empty()
}

test "an excepted name doesn't overrule another name of the same object" {
  settings = each(
    "[// \"name\": \"TOKEN\", \"value\": \"zq\"\n// \"name\": \"TOKEN_TTL\"\n]",
    `{"key": "TOKEN_TTL", "name": "TOKEN", "value": "zq"}`,
    `{"name": "TOKEN" /* "name": "TOKEN_TTL", "value": "zq" */}`,
    `{"name": "TOKEN_TTL" /* "name": "TOKEN", "value": "zq" */}`,
  )
  expect in_either_order(settings, "*token*\n!*ttl") == settings.replace("zq", "<1>")
  expect unmatched(settings, "*token*\n!*ttl").is_empty()
}

test "an excepted item in damaged JSON has matched, and hides no password" {
  expect unmatched(`"sent ['--ttl', 30, 40"`, "x\n!ttl") == [1]
  expect text_with("!*", `[""password="`) == "[<1><1>password=<1>"
  expect text_with("!*", `["password=]`) == `["password=]`
}

test "an excepted name that has a space ends the value before it, as a listed one does" {
  expect text_with("!token life", "password=z q token life=30") == "password=<1> token life=30"
}

test "an exception that matches a command's word doesn't keep the token after it" {
  settings = [
    `{`,
    `  // Set DB_PASSWORD=pw-17 before you start.`,
    `  "run": "docker run -e API_TOKEN=tk-77 shop",`,
    `  "start": "export TOKEN=tk-88 && npm start",`,
    `  "both": "export API_TOKEN=tk-99; export A=b; npm start",`,
    `  "ado": "Host=db;Access Token=blue moon;Port=1",`,
    `  "TokenExpiry": 30,`,
    `  "note": "pw-17, tk-77, tk-88, tk-99 and blue moon"`,
    `}`,
  ].join("\n")
  expect in_either_order(settings, "*token*\n*password*\n!*exp*\n")
    == settings
      .replace("pw-17", "<1>")
      .replace("tk-77", "<2>")
      .replace("tk-88", "<3>")
      .replace("tk-99", "<4>")
      .replace("blue moon", "<5>")
}

table Setting | before: Str | mark: Str | after: Str {
  alone       | ""          | "="       | ""
  words       | "run "      | "="       | " now"
  first       | ""          | "="       | "; export A=b"
  semicolons  | "Host=db;"  | "="       | ";Port=1"
  quoted      | "Host=db; " | "='"      | "'"
  query       | "h?"        | "="       | "&b=2"
  header      | ""          | ": "      | ""
  member      | "\{a: 1, "  | ": '"     | "'}"
}

test "an exception that needs the words in front overrules the last word just if it has a space" {
  setting = each(Setting.all)
  longer_rule = each("", "csrf token", "*csrf token*", "csrf*")
  exception = each("!csrf*", "!*sr*", "!*f*t*", "!csrf token", "!*f t*", "!csrf *")
  text = "{setting.before}csrf token{setting.mark}zq{setting.after}"
  expect text_with("{longer_rule}\n{exception}", text)
    == if exception.has(' ') { text } else { text.replace("zq", "<1>") }

  pair = `{"name": "csrf token", "value": "zq"}`
  expect in_either_order(pair, "*token*\n{longer_rule}\n{exception}") == pair
}
