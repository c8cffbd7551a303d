// Writes a drawn secret in each form that a setting can have, with a copy beside it. Both have to
// get one placeholder, which shows that the secret was read from its first byte to its last.
import json
import ./helpers { Picks, drawn, expect_replaced, scrubbed, shortened }

const names = "token\ndb.key\nclé"

table Name   | text: Str {
  listed     | "Token"
  flattened  | "db.key"
  with_colon | "App:Db:Key"
  accented   | "clé"
  password   | "DB_PASSWORD"
  pwd        | "Pwd"
}

// A command line has no spaces around its equals signs.
table Layout | before: Str     | after: Str  | allows_spaces: Bool {
  alone      | ""              | ""          | true
  semicolons | "Server=db; "   | "; Port=1"  | true
  last       | "Server=db;"    | ""          | true
  last_line  | "Server=db;\n"  | ""          | true
  lines      | "a=1\r\n"       | "\r\nb=2"   | true
  commas     | "db:6379,"      | ",ssl=true" | true
  words      | "host=db "      | " port=1"   | true
  query      | "https://db?a&" | "&b=2"      | false
  option     | "run --"        | " -v"       | false
  property   | "java -D"       | " app"      | false
}

test "a setting's value is replaced exactly" (
  name: Name,
  layout: Layout,
  is_spaced: Bool,
  picks: Picks,
) {
  sign = if is_spaced and layout.allows_spaces { " = " } else { "=" }
  expect_replaced(
    "Z{drawn(picks, "7z=/:!-.")}Z",
    names,
    secret => "{layout.before}{name.text}{sign}{secret}{layout.after}",
  )
}

test "a setting is found however its name and its equals sign are written" {
  (before, after) = each(
    ("Server = db; Password = ", "; Port = 1"),
    ("Server=db;\nUid=ann;\nPwd=", ""),
    ("java -Dtoken=", " app"),
    ("dotnet run --Db:Key=", ""),
    (`sent {"cl\u00e9": "`, `"}`),
  )
  expect shortened(json.quote("{before}z=q{after}"), "token\ndb.key\nclé")
    == json.quote("{before}<1>{after}")
}

test "a member's name is read through its escapes" (name: Name, escaped: Set<u8>) {
  if name is :password | :pwd { return }

  var spelling = ""
  for index, char in name.text.char_list() {
    is_escaped = escaped.any(pick => Int(pick) % 10 == index)
    spelling += if is_escaped { "\\u{Int(char).hex(4)}" } else { "{char}" }
  }

  expect_replaced("Zq", names, secret => "sent \{\"{spelling}\": \"{secret}\"} twice")
}

test "a value in quotes is replaced exactly, whatever ends the sentence" (picks: Picks) {
  name = each("with token=", "with \"token\": ")
  quote = each("\"", "'")
  ending = each("", ".", "... Then stop", "!", "?)", ", or", "|tee", "<in", "`")
  expect_replaced(
    "Z{drawn(picks, "7z .;,&=|")}Z",
    "token",
    secret => "{name}{quote}{secret}{quote}{ending}",
  )
}

test "a value in quotes ends at its quote, whatever punctuation follows" {
  expect shortened(`{} // Run it with password="z q".`) == `{} // Run it with password="<1>".`
  expect shortened(`["echo password='z q'|tee", "z q"]`) == `["echo password='<1>'|tee", "<1>"]`
}

test "a value that goes on after its quotes is replaced whole" (picks: Picks) {
  quote = each("\"", "'")
  expect_replaced(
    "{quote}Z{drawn(picks, "7z .;,&")}Z{quote}{each("z", ".z", "$z")}",
    "token",
    secret => "with token={secret} now",
  )
}

table Bracket | open: Str | close: Str {
  round       | "("       | ")"
  square      | "["       | "]"
  curly       | "\{"      | "}"
}

type Brackets = List<Bracket> where 1 <= it.size <= 3

// None of these leaves a bracket open, or closes one of those around it.
table Earlier | text: Str {
  nothing     | ""
  setting     | "user=ann, "
  closed      | "pool=Pool(a[1]), "
  quoted      | `note=")]}([{", `
  escaped     | `note=\"a\", `
}

table Form | before: Str {
  setting  | "password="
  query    | "https://db?token="
  option   | "--token "
  header   | "token: "
}

test "a bare value in brackets is replaced exactly" (
  brackets: Brackets,
  earlier: Earlier,
  form: Form,
  picks: Picks,
) {
  open = brackets.map(bracket => "Db{bracket.open}").join("")
  close = brackets.reversed().map(bracket => bracket.close).join("")
  after = each(close, "{close},", ",{close}", ",\nport=1{close}", " {close}")
  expect_replaced(
    "Z{drawn(picks, "7z,()[]\{}")}Z",
    "token",
    secret => "a=1 {open}{earlier.text}{form.before}{secret}{after}",
  )
}

test "any other bracket or comma is part of a bare value" (form: Form, bracket: Bracket) {
  (open, close) = (bracket.open, bracket.close)
  (before, secret, after) = each(
    ("", "Z{close}", ""),
    ("", "Z,", ""),
    ("{open}a{close} ", "Z{close},", ""),
    ("Db{open}", "Z{close}", close),
    ("Db{open}", "Z,", ",\n{close}"),
    ("Db{open}", "Z{open}z{close}", ",\n{close}"),
    ("Db{open}", if bracket is :round { "Z]" } else { "Z)" }, ""),
  )
  expect_replaced(secret, "token", value => "{before}{form.before}{value}{after}")
}

test "a bare value leaves out the comma and the brackets that end it" {
  settings = [
    `{`,
    `  "last": "Db{user=ann, password=pw-23}",`,
    `  "first": "Db{password=pw-24, user=ann}",`,
    `  "inner": "Pool[Db(password=a)b9)]",`,
    `  "alone": "password=k7}",`,
    `  "note": "pw-23 pw-24 a)b9 k7} k7"`,
    `}`,
  ]
  expected = [
    `{`,
    `  "last": "Db{user=ann, password=<1>}",`,
    `  "first": "Db{password=<2>, user=ann}",`,
    `  "inner": "Pool[Db(password=<3>)]",`,
    `  "alone": "password=<4>",`,
    `  "note": "<1> <2> <3> <4> k7"`,
    `}`,
  ]
  expect shortened(settings.join("\n"), "token") == expected.join("\n")
}

test "brackets are followed into an escaped passage, but not into another string or comment" {
  expect shortened(`["(see password%3Dzq)", "zq"]`) == `["(see password%3D<1>)", "<1>"]`
  expect shortened(`["Db(a='password=zq)')" /* Db( */ /* password=yq) */]`)
    == `["Db(a='password=<1>')" /* Db( */ /* password=<2> */]`
}

test "brackets may have no secret in them" {
  settings = json.quote(each("Db\{password=}", "Db\{password=, user=ann}", "Db(password: null)"))
  expect shortened(settings) == settings
}

table Joint | text: Str {
  space     | " "
  dollar    | "$"
  dash      | "-"
}

type Joints = List<Joint> where it.size <= 3

// `mark` is between the name and its value.
table Setting | before: Str     | mark: Str | after: Str {
  alone       | ""              | "="       | ""
  semicolons  | "Server=db;"    | "="       | ";Port=1"
  words       | "run with the " | " = "     | " now"
  query       | "https://db?"   | "="       | "&b=2"
  form        | ""              | "="       | "&$b=2"
  header      | ""              | ": "      | ""
  sentence    | "use the "      | ": "      | "\nnow"
  member      | "\{a: 1, "      | ": '"     | "'}"
}

test "a listed name is found whatever joins its words" (
  joints: Joints,
  has_dollar: Bool,
  setting: Setting,
  picks: Picks,
) {
  name = "{if has_dollar { "$" } else { "" }}api{joints.map(joint => "{joint.text}key").join("")}"
  expect_replaced(
    "Z{drawn(picks, "7z/!-.")}Z",
    name,
    secret => "{setting.before}{name}{setting.mark}{secret}{setting.after}",
  )

  if not name.has(' ') {
    expect_replaced("Zq", name, secret => "run --{name} {secret} now")
  }

  // A secret before it doesn't take its first words.
  separator = each(" ", ", ", "&", ";")
  expect_replaced("Zq", name, secret => "password={secret}{separator}{name}={secret}")
}

test "a listed name may have a space or a dollar sign" {
  settings = [
    `{`,
    `  // api key: sk-66`,
    `  // sort key: name`,
    `  "url": "https://h/x?$key=sk-77&key=id",`,
    `  "note": "sk-66 sk-77"`,
    `}`,
  ]
  expected = [
    `{`,
    `  // api key: <1>`,
    `  // sort key: name`,
    `  "url": "https://h/x?$key=<2>&key=id",`,
    `  "note": "<1> <2>"`,
    `}`,
  ]
  expect shortened(settings.join("\n"), "api key\n$key") == expected.join("\n")
}

test "a rule with no space doesn't take a sentence for a name" {
  settings = `{} // The token expires at: noon`
  expect shortened(settings, "*token*\napi key") == settings
  expect shortened(`{} // An old api key of mine: zq`, "*api key*")
    == `{} // An old api key of mine: <1>`
}

test "a name is still found after a dollar sign that isn't listed" {
  expect shortened(`"run $token=zq"`, "token") == `"run $token=<1>"`
}

// What may stand beside a setting, in a command, a sentence or a connection string.
const neighbors: List<Text> = [
  " ", " ", "run", "-e ", "vault", "token", "Shared Access", "&&", ";", ",", "\n", "?", ";b=2",
  "&b=2", "pg://db:port", "p@ss",
]

fn beside(picks: [u8]) -> Text {
  picks.map(pick => neighbors[Int(pick) % neighbors.size][..]).join("")
}

test "a value ends where it would if its name's last word were listed" (
  before: Picks,
  after: Picks,
) {
  star = each("*token*", "*_token", "*api*", "*token*\n*vault*")
  text = "{beside(before)} API_TOKEN=Zq{beside(after)}"
  settings = json.encode([text, "Zq"])
  expect scrubbed(settings, star) == scrubbed(settings, "api_token")
}

test "a rule with a star doesn't take the words after a value" {
  settings = [
    `{`,
    `  // Set DB_PASSWORD=pw-17 before you start.`,
    `  "run": "docker run -e API_TOKEN=tk-77 shop",`,
    `  "start": "export TOKEN=tk-88 && npm start",`,
    `  "note": "pw-17, tk-77 and tk-88"`,
    `}`,
  ].join("\n")
  expect shortened(settings, "*token*\n*password*")
    == settings.replace("pw-17", "<1>").replace("tk-77", "<2>").replace("tk-88", "<3>")
}

// Each has escaped quotes that are outside any plain ones. X stands for a secret of its own.
table Escaped | text: Str {
  word        | `echo \"Starting\"`
  object      | `app --opt={\"a\":1}`
  lone        | `a 5\" disk`
  twice       | `{\\\"a\\\": [1]}`
  after_quote | `echo x"y" \"a\"`
  member      | `{\"token\": \"X\"}`
  setting     | `run token=\"X\" -v`
  bare        | `\"a\" token=X -v`
  connection  | `{\"dsn\":\"Host=db;Password=X\",\"a\":1}`
  after_lone  | `5\" {\"dsn\":\"Host=db;Password=X\"}`
  deeper      | `{\"a\":\"[\\\"Host=db;Password=X\\\"]\"}`
  bare_member | `{\"a\": 1, \"token\": X}`
}

// Each has a plain double quote in front of its secret, or inside it.
table Plain   | before: Str                    | secret: Str | after: Str {
  option      | `--password "`                 | "Z q"       | `" -v`
  setting     | `export PASSWORD="`            | "Z q"       | `"`
  long_name   | `Db:Key = "`                   | "Z q"       | `"`
  header      | `token: "`                     | "Z q"       | `"`
  member      | `{"token": "`                  | "Z q"       | `"}`
  path        | `db: {"key": "`                | "Z q"       | `"}`
  next_line   | "token:\n  \""                 | "Z q"       | `"`
  open_list   | "token: [\n  \""               | "Z q"       | `",`
  item        | `["--token", "`                | "Z q"       | `"]`
  mixed_items | `['run', '--token', "`         | "Z q"       | `"]`
  pair        | `{"name": "TOKEN", "value": "` | "Z q"       | `"}`
  passage     | `sh -c "token=`                | "Z q"       | `"`
  in_single   | "--password '"                 | `Z "q`      | "'"
  bare        | "--password "                  | `Z"q`       | " -v"
  address     | "pg://ann:"                    | `Z"q`       | "@db"
  mysql       | "ann:"                         | `Z"q`       | "@tcp(db)/app"
  oracle      | `jdbc:oracle:thin:ann/"`       | "Z q"       | `"@db`
  json        | "token="                       | `["Z q"]`   | ""
  block       | "\ntoken: |\n  "               | `Z "q"`     | "\nid: 1"
}

test "a secret is replaced exactly, whatever escaped quotes come before it" {
  (earlier, form) = (each(Escaped.all), each(Plain.all))
  gap = each(" ", "\n", " && x\n")
  write = "{earlier.text}{gap}{form.before}Y{form.after}"
  (own, later) =
    ("__SECRET_1__", if earlier.text.has('X') { "__SECRET_2__" } else { "__SECRET_1__" })
  expect scrubbed(
    json.encode([write.replace("X", "x.x").replace("Y", form.secret), form.secret]),
    names,
  ) == json.encode([write.replace("X", own).replace("Y", later), later])
}

test "a plain quote that closes an escaped passage isn't part of its last secret" {
  expect_replaced("Zq", "token", secret => "run -d\"\\\"a\\\" password={secret}\", then stop")
}

test "JSON that's been escaped too often is opened" {
  expect shortened(json.quote(`{\\\"password\\\": \\\"zq\\\"} zq`))
    == json.quote(`{\\\"password\\\": \\\"<1>\\\"} <1>`)
  expect shortened(json.quote(`run password=\"z q\" now`)) == json.quote(`run password=\"<1>\" now`)
}

test "an escaped quote doesn't hide a later secret in quotes" {
  settings = [
    `{`,
    `  "cmd": "app --opt={\\\"a\\\":1} --password \"pw-17\" --x",`,
    `  "script": "echo \\\"Starting\\\"\nexport PASSWORD=\"pw-23\"\nrun --token \"tk-77\"\n",`,
    `  "note": "pw-17 pw-23 tk-77"`,
    `}`,
  ].join("\n")
  expect shortened(settings, "token")
    == settings.replace("pw-17", "<1>").replace("pw-23", "<2>").replace("tk-77", "<3>")
}

test "a secret keeps its backslashes on a line below an escaped quote" (picks: Picks) {
  form = each(Plain.bare, Plain.address, Plain.mysql, Plain.block)
  later = each("", `\"b\"`, `"b"`)
  expect_replaced(
    "Z{drawn(picks, `\\nrt7$`)}Z",
    "token",
    secret => "echo \\\"a\\\"\n{form.before}{secret}{form.after}\necho {later}",
  )
}

table Literal | text: Str {
  yes         | "true"
  no          | "false"
  nothing     | "null"
}

fn in_any_case(word: Str, capitals: u8) -> Text {
  List
    .filled_by(word.size, at => {
      if (capitals >> at) & 1 == 1 { word[at].upper_ascii() } else { word[at] }
    })
    .utf8_lossy()
}

test "true, false or null is a secret just if it's in quotes or is part of more" (
  literal: Literal,
  capitals: u8,
  name: Name,
  layout: Layout,
  form: Form,
  bracket: Bracket,
) {
  (before, after) = each(
    ("{layout.before}{name.text}=", copy layout.after),
    ("run --{name.text} ", " -v"),
    ("a=1 Db{bracket.open}{form.before}", copy bracket.close),
  )
  word = in_any_case(literal.text, capitals)
  settings = json.encode(["{before}{word}{after}", "[{word}]"])
  expect scrubbed(settings, names) == settings
  expect_replaced("{word}-7", names, secret => "{before}{secret}{after}")
  expect_replaced(word, names, secret => "{before}'{secret}'{after.replace(word, secret)}")
}

test "a switch isn't a secret" {
  settings = [
    `{`,
    `  "ado": "Host=db;AllowEmptyPassword=true;Encrypt=true",`,
    `  "net": "Host=db;SavePassword=False;Pooling=False",`,
    `  "cmd": "run --require-password=false --ask-password true --password true-17",`,
    `  "log": "Db{user=ann, password=null}",`,
    `  "doc": "{\"debug\":false,\"on\":true,\"proxy\":null}"`,
    `}`,
  ].join("\n")
  expect shortened(settings, "token") == settings.replace("true-17", "<1>")
}
