import codec { base64 }
import json
import ./scrub
import ./sensitive

// Returns the scrubbed settings, with each placeholder shortened to a form such as <1>. They have
// to be the same if the list's lines are reversed.
fn scrubbed(settings: Str, list: Str) -> Text {
  output = scrub.scrub(settings, sensitive.parse(list)).settings
  expect scrub.scrub(settings, sensitive.parse(list.lines().reversed().join("\n"))).settings
    == output
  output.utf8_lossy().replace("__SECRET_", "<").replace("__", ">")
}

fn report_of(settings: Str, list: Str) -> List<Text> {
  scrub.scrub(settings, sensitive.parse(list)).report.utf8_lossy().lines().map(line => copy line)
}

// Returns the lines of the list that the report says matched nothing.
fn unmatched(settings: Str, list: Str) -> List<Int> {
  report_of(settings, list).filter_map(line => {
    line.strip_prefix("nothing matched line ")?.cut(' ').0.to_int()
  })
}

test "an excepted value is kept, and its copies aren't hunted" {
  settings = [
    `{`,
    `  "Jwt": { "Token": "tk-77", "TokenLifetimeMinutes": 30 }, // half an hour`,
    `  "Port": 3000,`,
    `  "Header": "Bearer tk-77"`,
    `}`,
  ].join("\n")
  list = "*token*\n!TokenLifetimeMinutes\n"
  expect scrubbed(settings, list) == settings.replace("tk-77", "<1>")
  expect report_of(settings, list).last() == "2 replacements"
}

test "a deeper rule overrules an exception" {
  settings = [
    `{`,
    `  "PasswordPolicy": { "MinLength": 8, "Banned": ["qwerty"], "DefaultPassword": "dp-41" },`,
    `  "PasswordPolicy:MaxAgeDays": 90,`,
    `  "Smtp": { "Password": "pw-17", "Port": 587 }`,
    `}`,
  ].join("\n")
  expect scrubbed(settings, "!passwordpolicy\n*password*\n")
    == settings.replace("dp-41", "<1>").replace("pw-17", "<2>")
}

test "an exception overrules a rule that's no deeper" {
  settings = [
    `{`,
    `  "credentials": { "user": "ann", "pass": "pw-17" },`,
    `  "servers": [{ "key": "ka-51" }, { "key": "kb-62" }, { "key": "demo" }]`,
    `}`,
  ].join("\n")
  list = "credentials\n! credentials.user\n$.servers[*].key\n!$.servers[1]\n!$.servers[2].key\n"
  expect scrubbed(settings, list)
    == settings.replace("pw-17", "<1>").replace("ka-51", "<2>").replace("kb-62", "<3>")
  expect unmatched(settings, list).is_empty()
}

test "a sensitive string is replaced whole, but an excepted value in it isn't a further secret" {
  document = `{"ttl": 30, "key": "tk-77"}`
  token = each(json.quote(document), json.quote(base64(document)))
  expect scrubbed("\{\"token\": {token}, \"port\": 3000, \"note\": \"was tk-77\"}", "token\n!ttl\n")
    == `{"token": "<1>", "port": 3000, "note": "was <2>"}`
}

test "a password in an address or a setting is a secret whatever the list says" {
  settings = [
    `{`,
    `  "url": "postgres://app:pw-17@db/shop",`,
    `  "ado": "Server=db;Password=pw-29;Port=5432",`,
    `  "password": "ask Ann"`,
    `}`,
  ].join("\n")
  list = "*password*\n!password\n!region\n"
  expect scrubbed(settings, list) == settings.replace("pw-17", "<1>").replace("pw-29", "<2>")
  expect unmatched(settings, list) == [3]
}

test "so are a login, and a user who has no password" {
  expect scrubbed(`{"a": "https://zq@h", "auth": "YXBwOnB3LTE3"}`, "token\n!*")
    == "\{\"a\": \"https://<1>@h\", \"auth\": \"{base64("app:__SECRET_2__")}\"}"
}

test "an exception keeps no copy of a secret, in its value or its key" {
  expect scrubbed(`{"token": "zq", "ttl": "a zq", "zq": 1}`, "token\n!ttl\n!zq")
    == `{"token": "<1>", "ttl": "a <1>", "<1>": 1}`
}

// Scrubs one string, with `*token*` and these lines.
fn text_with(lines: Str, text: Str) -> Text {
  json.decode<Text>(scrubbed(json.quote(text), "*token*\n{lines}"))
}

test "an exception matches a setting however its name is read" {
  setting = each(
    "https://h/?token_ttl=30&token=zq",
    "export token_ttl=30 token=zq",
    "run --token_ttl=30 --token=zq",
    "java -Dtoken_ttl=30 -Dtoken=zq",
    `run token_ttl="30" token="zq"`,
    "token_ttl: 30\ntoken: zq",
    "'token_ttl': 30x, 'token': zq",
    "Jwt:Token:Ttl=30;Token=zq",
    "Server=db;Token Life=30;Token=zq",
    "the token life: 30\ntoken: zq",
    "https://h/?$token=30&token=zq",
  )
  expect text_with("!token_ttl\n!jwt.token.ttl\n!token life\n!$token", setting)
    == setting.replace("zq", "<1>")
}

test "a longer name's exception overrules the rule for its last word" {
  expect text_with("!csrf token", "// csrf token: 30\napi token: zq")
    == "// csrf token: 30\napi token: <1>"
  expect text_with("!csrf token", `run csrf token="30" token=zq`) == `run csrf token="30" token=<1>`
  expect text_with("!csrf*", "Csrf Token=30;Token=zq") == "Csrf Token=30;Token=<1>"
}

test "an exception for other words in front doesn't give up a secret" {
  text = each("run --no-ttl --token=zq", "MODE=ttl TOKEN=zq", "raise the ttl and set token=zq")
  expect text_with("!*ttl*", text) == text.replace("zq", "<1>")
  expect text_with("!*ttl*\ndb.key", `ttl db='{"key": "zq"}'`) == `ttl db='{"key": "<1>"}'`
}

test "a kept value isn't part of the next setting's name" {
  text = "TOKEN_URL=https://h/token PORT=3000"
  expect text_with("!token_url", text) == text
  expect text_with("!ttl", "ttl=30, Token Value=zq") == "ttl=30, Token Value=<1>"
}

test "a kept value doesn't hide a secret that's in it, or that runs on past it" {
  (before, secret, after) = each(
    ("token_url=pg://u:", "z;q=1", "@h"),
    ("?token_url=pg://u:", "z#q", "@h"),
    ("pg://u:", "z;token_url=q", "@h"),
    ("token_url: none, 'key': '", "zq", "'"),
    ("token_url=https://h/?token=", "zq", ""),
  )
  expect text_with("!token_url\n$.key", before + secret + after) == "{before}<1>{after}"
}

test "an exception keeps a member of a sensitive block that's commented out" {
  settings = `[/* "db": {"user": "ann", "ids": [70, 81], sort key: "name", "pass": "zq" */]`
  expect scrubbed(settings, "db\n!user\n!ids[0]\n!sort key")
    == settings.replace("81", `"<1>"`).replace("zq", "<2>")
}

test "every line that matched a name in free text has matched, whichever decided" {
  expect unmatched(`"run token_ttl=30"`, "*token*\n!token_ttl\n*ttl\n!other") == [4]
  expect unmatched(`"run db.token=zq"`, "*token*\n!db").is_empty()
  expect unmatched(`"sort key: name"`, "key\n!sort key").is_empty()
  expect unmatched(`"a=1\nb: 2\nc:\nd:4\ne: true"`, "x\n!a\n!b\n!c\n!d\n!e") == [1, 5, 6]
  expect unmatched(`{"a": "[70, 81"}`, "x\n!a[1]") == [1]
}
