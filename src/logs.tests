// Writes a secret in text that then gets JSON's escapes, as a log would give it. Just what would be
// found without them has to be replaced, and every other escape has to stay.
import json
import ./helpers { expect_entry, scrubbed, shortened }

// Each form has the characters that its secret can hold.
table Form  | before: Str                      | after: Str            | alphabet: Str {
  address   | "pg://ann:"                      | "@db/app"             | `z/&"`
  user      | "see https://"                   | "@db/app"             | "z&"
  oracle    | `jdbc:oracle:thin:ann/"`         | `"@//db/app`          | "z/& "
  mysql     | "ann:"                           | "@tcp(db)/app"        | "z/&"
  in_member | `{"dsn":"ann:`                   | `@tcp(db)/app"}`      | "z/&"
  query     | `<a href="https://db?a=1&token=` | `&b=2">`              | "z/"
  last      | "https://db?token="              | `">`                  | "z/"
  form      | "token="                         | "&b=2"                | "z/"
  setting   | "Server=a/b;Password="           | ";Port=1"             | `z/&" `
  single    | "Server=a/b;Password='"          | "';Port=1"            | `z/&" ;`
  double    | `run password="`                 | `" now`               | "z/& "
  option    | `/bin/run --token "`             | `" now`               | "z/& "
  bracketed | "Db\{url=a/b, password="         | "}"                   | "z/&"
  header    | `token: "`                       | `" now`               | "z/& "
  document  | `{"url": "a/b", "token": "`      | `"}`                  | "z/& "
  damaged   | `sent {"token": ["`              | `", `                 | "z/& "
  item      | `["--token", "`                  | `"]`                  | "z/& "
  pair      | `{"value": "`                    | `", "name": "TOKEN"}` | "z/& "
}

type Picks = List<u8> where it.size <= 6

// Each encoder has its own choice of marks to escape.
data Encoder { slashes: Bool, ampersands: Bool, quotes: Bool, others: Bool }

fn Encoder.escape(self, plain: Str) -> Text {
  var text = plain.replace(`\`, `\\`)
  if @slashes { text = text.replace("/", `\/`) }
  if @ampersands { text = text.replace("&", `\u0026`) }
  if @quotes { text = text.replace(`"`, `\u0022`) }
  if @others {
    text = text.replace("=", `\u003d`).replace("'", `\u0027`).replace(">", `\u003E`)
  }

  text
}

const thorough = Encoder { slashes: true, ampersands: true, quotes: true, others: true }

test "a secret and its copy are replaced exactly, whichever marks are escaped" (
  form: Form,
  picks: Picks,
  encoder: Encoder,
  is_logged_again: Bool,
  is_comment: Bool,
) {
  middle = picks.map(pick => form.alphabet[Int(pick) % form.alphabet.size]).utf8_lossy()
  _ = expect_entry("Z{middle}Z", "token", is_secret: true, secret => {
    logged = encoder.escape("{form.before}{secret}{form.after}")
    text = if is_logged_again { thorough.escape(logged) } else { logged }
    if is_comment { "//{text}\n" } else { "{json.quote(text)}," }
  })
}

test "a secret is found in text that still has JSON's escapes" {
  settings = [
    `{`,
    `  // It called https://h/?x=1\u0026token=tk-43\u0026y=2 once.`,
    `  "db": "postgres:\\/\\/app:pw-31@db\\/shop",`,
    `  "url": "https://h/?x=1\\u0026token=tk-44\\u0026y=2",`,
    `  "body": "{\\u0022token\\u0022:\\u0022tk-55\\u0022}",`,
    `  "note": "tk-43 pw-31 tk-44 tk-55"`,
    `}`,
  ]
  expected = [
    `{`,
    `  // It called https://h/?x=1\u0026token=<1>\u0026y=2 once.`,
    `  "db": "postgres:\\/\\/app:<2>@db\\/shop",`,
    `  "url": "https://h/?x=1\\u0026token=<3>\\u0026y=2",`,
    `  "body": "{\\u0022token\\u0022:\\u0022<4>\\u0022}",`,
    `  "note": "<1> <2> <3> <4>"`,
    `}`,
  ]
  expect shortened(settings.join("\n"), "token") == expected.join("\n")
}

test "a number among escaped quotes gets quotes like them" {
  expect shortened(`{} // {\u0022password\u0022: 77}`)
    == `{} // {\u0022password\u0022: \u0022<1>\u0022}`
  expect shortened(`{} // a\/b "password": 77`) == `{} // a\/b "password": "<1>"`
}

test "a series of comments keeps its paths through JSON's escapes" {
  lines = [`{} // \u0022db\u0022: {`, `// \u0022key\u0022: \u0022zq\u0022`, `// }, "key": "y"`]
  expect shortened(lines.join("\n"), "db.key") == lines.join("\n").replace("zq", "<1>")
}

test "an escape that belongs to a quoted secret doesn't end it" {
  (before, after) =
    each((`"password": "`, `"`), (`Server=db;Password="`, `";`), (`"password": "`, ""))
  expect shortened("\{} // a\\/b {before}z\\u0022 q{after}") == "\{} // a\\/b {before}<1>{after}"
}

test "a password that only looks escaped keeps one placeholder, and its other backslashes" {
  expect shortened(`{"password": "z\\/q", "a": "Server=db;Password=z\\/q", "b": "z/q"}`)
    == `{"password": "<1>", "a": "Server=db;Password=<1>", "b": "z/q"}`
  password = each(`z\tq`, `z\/\tq`, `z\\\tq`, `z\/q\`)
  expect shortened(json.encode(["a\\/b password={password}", "{password},".percent_encode()]))
    == json.encode([`a\/b password=<1>`, "<1>%2C"])
}

test "undoing pasted escapes doesn't make a plain quote look escaped" {
  expect shortened(`{} // a\/b C:\\"password":zq`) == `{} // a\/b C:\\"password":<1>`
}

// The secret is percent-encoded, and a mark that may be escaped comes right after it.
table Encoded    | before: Str             | after: Str {
  query          | "https://db?a=1&token=" | "&b=2"
  last           | `<a href="/?token=`     | `">`
  copy_in_query  | "https://db?a="         | "&b=2"
  copy_in_path   | "https://db/"           | "/app"
  copy_in_quotes | `was "`                 | `" then`
  copy_in_member | `sent {"a": "`          | `\n"} twice`
  copy_in_shell  | `echo \"`               | `\" now`
}

type Ending = List<u8> where 1 <= it.size <= 3

test "the escape after an encoded secret stays, whatever that ends in" (
  form: Encoded,
  picks: Ending,
  encoder: Encoder,
  is_logged_again: Bool,
  is_comment: Bool,
) {
  marks = `\\\%"/&`
  secret = "Zq" + picks.map(pick => marks[Int(pick) % marks.size]).utf8_lossy()

  // With one escape undone and the quote after it, this one also spells a longer copy, whose quote
  // is doubled. That's rightly replaced.
  if secret == `Zq"\"` { return }

  written = secret.percent_encode()
  logged = encoder.escape("{form.before}{written}{form.after}")
  text = if is_logged_again { thorough.escape(logged) } else { logged }
  held = if is_comment { "//{text}\n" } else { "{json.quote(text)}," }
  expect scrubbed("[{held} \{\"token\": {json.quote(secret)}}]", "token")
    == "[{held.replace(written, "__SECRET_1__")} \{\"token\": \"__SECRET_1__\"}]"
}

test "the escape after a secret that ends in an encoded backslash stays" {
  settings = [
    `{`,
    `  "job": "https://h/?c=deploy%20--token%20tk-81%20--fast&v=2",`,
    `  "pasted": "https://h/?x=1\\u0026token=ab%5C\\u0026v=2",`,
    `  "note": "was tk-81"`,
    `}`,
  ].join("\n")
  expect shortened(settings, "token") == settings.replace("tk-81", "<1>").replace("ab%5C", "<2>")
}
