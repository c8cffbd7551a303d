import codec { base64 }
import json
import ./helpers { report_of, scrubbed }

// Returns settings that have these secrets, and then this text.
fn after(secrets: [Str], text: Str) -> Text {
  "\{\"token\": {json.encode(secrets.map(secret => copy secret))}, \"a\": {json.quote(text)}}"
}

const one = "__SECRET_1__"
const two = "__SECRET_2__"

test "a copy is replaced in a run, however it lines up" {
  settings = [
    `{`,
    `  "a": "aXQgd2FzIHRrLTc3eA==",`,
    `  "b": "c28gaXQgd2FzIHRrLTc3eC4=",`,
    `  "c": "YW5kIHNvIGl0IHdhcyB0ay03N3g=",`,
    `  "d": "dGhlbjogdGstNzd4IGFnYWlu",`,
    `  "e": "bm90IHRoZSBvbmU6IHRrLTc3MDA=", // d2FzIHRrLTc3eA==`,
    `  "token": "tk-77x"`,
    `}`,
  ]
  expected = [
    `{`,
    `  "a": "aXQgd2FzIF9fU0VDUkVUXzFfXw==",`,
    `  "b": "c28gaXQgd2FzIF9fU0VDUkVUXzFfXy4=",`,
    `  "c": "YW5kIHNvIGl0IHdhcyBfX1NFQ1JFVF8xX18=",`,
    `  "d": "dGhlbjogX19TRUNSRVRfMV9fIGFnYWlu",`,
    `  "e": "bm90IHRoZSBvbmU6IHRrLTc3MDA=", // d2FzIF9fU0VDUkVUXzFfXw==`,
    `  "token": "__SECRET_1__"`,
    `}`,
  ]
  expect scrubbed(settings.join("\n"), "token") == expected.join("\n")
}

test "a run keeps its alphabet and its lack of padding, but not its escapes" {
  settings = [
    `{`,
    `  "slash": "d2h5Pz8\/IHRva2VuPXRrLTg4",`,
    `  "safe": "https://h/cb/d2h5Pz8_IGl0J3MgdGstODg/done",`,
    `  "bare": "eyJvbGQiOiAidGstODgifQ",`,
    `  "query": "https://h/?state=aXQgd2FzIHRrLTg4Lg%3D%3D&v=2"`,
    `}`,
  ]
  expected = [
    `{`,
    `  "slash": "d2h5Pz8/IHRva2VuPV9fU0VDUkVUXzFfXw==",`,
    `  "safe": "https://h/cb/d2h5Pz8_IGl0J3MgX19TRUNSRVRfMV9f/done",`,
    `  "bare": "eyJvbGQiOiAiX19TRUNSRVRfMV9fIn0",`,
    `  "query": "https://h/?state=aXQgd2FzIF9fU0VDUkVUXzFfXy4=&v=2"`,
    `}`,
  ]
  expect scrubbed(settings.join("\n"), "token") == expected.join("\n")
}

test "a run of several lines is written on one" {
  settings = [
    `{`,
    `  "userData": "IyEvYmluL3NoCiMgU3RhcnQgdGhlIHNob3AuCnJ1biAtLWRiIHBvc3RncmVzOi8vYXBwOnB3LWxv\nbmctOTVAZGIvc2hvcCAtLWZhc3QK\n",`,
    `  "old": "pw-long-95"`,
    `}`,
  ]
  expected = [
    `{`,
    `  "userData": "IyEvYmluL3NoCiMgU3RhcnQgdGhlIHNob3AuCnJ1biAtLWRiIHBvc3RncmVzOi8v[REDACTED]X0BkYi9zaG9wIC0tZmFzdAo=\n",`,
    `  "old": "__SECRET_1__"`,
    `}`,
  ]
  expect scrubbed(settings.join("\n"), "token") == expected.join("\n")
}

test "a run with no secret stays as it's written" {
  settings = [
    `{`,
    `  // Basic settings for the shop`,
    `  "token": "tk-99",`,
    `  "auth": "b2F1dGgy",`,
    `  "motto": "dGltZTpub29u",`,
    `  "claims": "eyJhbGciOiJub25lIn0.eyJzdWIiOiJhbm4ifQ.",`,
    `  "path": "d2h5Pz8\/IG5vIHJlYXNvbg==",`,
    `  "icon": "data:image/png;base64,iVBORw0KGgoAAAANSUhEUg=="`,
    `}`,
  ].join("\n")
  expect scrubbed(settings, "token") == settings.replace("tk-99", one)
}

test "a placeholder that a run already has is skipped" {
  expect scrubbed(after(["z-q"], base64(one)), "token") == after([two], base64(one))
}

test "a copy in a run's old characters only counts if the run isn't encoded again" {
  expect scrubbed(after(["z-q", "ei1x"], base64("is z-q.")), "token")
    == after([one, two], base64("is {one}."))
  expect scrubbed(after(["z-q", "ei15"], base64("z-y, so")), "token")
    == after([one, two], "{two}LCBzbw==")
  expect scrubbed(after(["z-q", "ei1x."], "{base64("is z-q")}. Yes"), "token")
    == after([one, two], "{base64("is {one}")}{two} Yes")
}

test "the report gives the line where the run starts, and says that it's base64 once" {
  inner = base64("\{\"token\": 4821, \"{base64("is z-q")}\": 1 /* z-q */}")
  settings = [
    `{"token": "z-q", /*`,
    codec.base64_wrapped("z-q{" ".repeat(90)}z-q", 64, "\n"),
    "*/ \"a\": \"{base64("[\"{inner}\"]")}\",",
    "\"{base64("was z-q")}\": 4821}",
  ]
  expect report_of(settings.join("\n"), "token") == [
    "line 1: {one} at $.token (identified)",
    "line 2: {one} in a comment in base64 at $ (copy)",
    "line 2: {one} in a comment in base64 at $ (copy)",
    "line 4: {two} in base64 at $.a[0].token (identified)",
    "line 4: {one} in the key in base64 at $.a[0].{base64("is {one}")} (copy)",
    "line 4: {one} in a comment in base64 at $.a[0] (copy)",
    "line 5: {one} in the key in base64 at $.{base64("was {one}")} (copy)",
    "line 5: {two} at $.{base64("was {one}")} (copy)",
    "8 replacements",
  ]
}

test "a secret that's one run is replaced plainly, and its text is another secret" {
  text = "z-q1{each("", "\n", "\r\n")}"
  (before, end) = each(
    (`"token": "`, `"`),
    (`"token": "`, `\n"`),
    (`"a": "pg://ann:`, `@db"`),
    (`"a": "a\\/b password=`, `"`),
  )
  settings = "\{{before}{base64(text).percent_encode()}{end}, \"b\": \"z-q1\"}"
  expect scrubbed(settings, "token") == "\{{before}{one}{end.trim_prefix(`\n`)}, \"b\": \"{two}\"}"
}

test "only one final line end is left out of a run's secret" {
  expect scrubbed(after([base64("z-q1\n\n")], "z-q1\n z-q1"), "token") == after([one], "{two} z-q1")
}

test "a copy of a secret that's a run is replaced plainly, even with its padding" {
  expect scrubbed(after(["cHctMTctMQ"], "cHctMTctMQ=="), "token") == after([one], "{one}==")
}

test "each value of a sensitive run's document is a secret, to any depth" {
  document = base64("\{\"b\": [77, \"{base64("z-q1")}\"]}")
  expect scrubbed("[\"password={document}\", \"77 z-q1\"]", "token")
    == `["password=__SECRET_1__", "__SECRET_2__ __SECRET_3__"]`
}

test "a run that's part of a secret is searched, but its text isn't a secret" {
  claims = base64(`{"sub": "ann", "token": "z-q"}`)
  expect scrubbed(after(["Bearer {claims}.x"], "ann z-q"), "token") == after([one], "ann {two}")
  expect report_of(after(["Bearer {claims}.x"], ""), "token").last() == "1 replacement"
}

test "a login's password is a secret whatever the list says, or else its user is" {
  settings = [
    `{`,
    `  // The password is pw-17 until May.`,
    `  "header": "Authorization: Basic YXBwOnB3LTE3",`,
    `  "auths": { "reg.example": { "auth": "Y2k6cHc6MjgK" } },`,
    `  "billing": "basic c2stMzk6",`,
    `  "npmrc": "_auth=Ym90OnB3LTQw",`,
    `  "notes": ["pw:28", "sk-39", "pw-40", "app", "ci", "bot"]`,
    `}`,
  ]
  expected = [
    `{`,
    `  // The password is __SECRET_1__ until May.`,
    `  "header": "Authorization: Basic [REDACTED]",`,
    `  "auths": { "reg.example": { "auth": "[REDACTED]==" } },`,
    `  "billing": "basic X19TRUNSRVRfM19fOg==",`,
    `  "npmrc": "_auth=Ym90Ol9fU0VDUkVUXzRfXw==",`,
    `  "notes": ["__SECRET_2__", "__SECRET_3__", "__SECRET_4__", "app", "ci", "bot"]`,
    `}`,
  ]
  expect scrubbed(settings.join("\n"), "token") == expected.join("\n")
  expect report_of(settings.join("\n"), "token")[1..4] == [
    "line 3: __SECRET_1__ in base64 at $.header.password (identified)",
    "line 4: __SECRET_2__ in base64 at $.auths.reg.example.auth.password (identified)",
    "line 5: __SECRET_3__ in base64 at $.billing.user (identified)",
  ]
}

test "paths and logins go on into a document in base64" {
  settings = [
    `{`,
    `  "data": { "config": "eyJhdXRocyI6IHsicmVnIjogeyJhdXRoIjogIlkyazZjSGN0TlRJPSJ9fSwgImRiIjogeyJwaW4iOiA0ODIxLCAicG9ydCI6IDU0MzJ9fQ==" },`,
    `  "hint": "4821 opens it, or pw-52"`,
    `}`,
  ]
  expected = [
    `{`,
    `  "data": { "config": "eyJhdXRocyI6IHsicmVnIjogeyJhdXRoIjogIlkyazZYMTlUUlVOU1JWUmZNVjlmIn19LCAiZGIiOiB7InBpbiI6ICJfX1NFQ1JFVF8yX18iLCAicG9ydCI6IDU0MzJ9fQ==" },`,
    `  "hint": "__SECRET_2__ opens it, or __SECRET_1__"`,
    `}`,
  ]
  expect scrubbed(settings.join("\n"), "$.data.config.db.pin") == expected.join("\n")
}

test "a sensitive run or login is replaced plainly, and what it holds is followed" {
  settings = [
    `{`,
    `  "token": "cHctMTcK", // from echo pw-17 | base64`,
    `  "again": "cHctMTcK",`,
    `  "authorization": "Basic YXBwOnB3LTYz",`,
    `  "login": "app/pw-63",`,
    `}`,
  ]
  expected = [
    `{`,
    `  "token": "__SECRET_1__", // from echo __SECRET_2__ | base64`,
    `  "again": "__SECRET_1__",`,
    `  "authorization": "__SECRET_3__",`,
    `  "login": "app/__SECRET_4__",`,
    `}`,
  ]
  expect scrubbed(settings.join("\n"), "token\nauthorization") == expected.join("\n")
  expect scrubbed(`{"auth": "YXBwOnB3LTYz", "a": "app:pw-63"}`, "auth")
    == `{"auth": "__SECRET_1__", "a": "app:__SECRET_2__"}`
}

test "a login is known in each form that a name and its value can have" {
  form = each(
    `"-H 'x: BASIC #'"`,
    `"h?a=Basic%20#&b=c"`,
    `"h?a=Basic+#"`,
    `{"_Auth": /* old */ "#"}`,
    `{"\u0061uth": "#\n"}`,
    `{"//host/:_auth": "#"}`,
    `"{\"auth\":\"#\"}"`,
    `{} // "auth": "#",`,
    `"a: b\n  AUTH: #\nc: d"`,
    `"//host/:_auth = '#'"`,
    `"Server=db;Auth=#;Port=1"`,
    `"h?next=a%3Fauth%3D#%26b"`,
    `"Db{auth=#}"`,
    `"run --auth # -v"`,
    `["--auth", "#"]`,
    `{"value": "#", "name": "_auth"}`,
  )
  expect scrubbed(form.replace("#", base64("app:pw-17")), "token")
    == form.replace("#", base64("app:{one}"))
}

test "any other run with a colon isn't a login" {
  form = each(
    `"NotBasic #"`,
    `"Basic: #"`,
    `"auth #"`,
    `"oauth=#"`,
    `"auth=#.sig"`,
    `"auth='# x'"`,
    `{"auth": "# x"}`,
    `{"auth": "x #"}`,
    `{"auth": ["#"]}`,
    `{"auth": {"a": "#"}}`,
    `{"auth.a": "#", "x_auth": "#", "my auth": "#"}`,
    `{} // "my auth": "#"`,
    `["auth", "#"]`,
  )
  settings = form.replace("#", base64("app:pw-17"))
  expect scrubbed(settings, "token") == settings
}

test "a login's user may be listed or hold a copy, and its text is read like any other" {
  expect scrubbed("\"Basic {base64("ann:z-q")}\"", "user") == "\"Basic {base64("{one}:{two}")}\""
  expect report_of(after(["z-q"], "Basic {base64("a z-q:y-q")}"), "token")[1]
    == "line 1: {one} in base64 at $.a.user (copy)"
  expect scrubbed(json.encode(["Basic {base64(`{"token": "z-q"}`)}", "z-q"]), "token")
    == json.encode(["Basic {base64("\{\"token\":{one}")}", two])
}

test "a secret that a run's new characters spell is replaced like any copy" {
  settings = `{"a": "Basic YXBwOnB3LTE3", "b": "y-q", "token": ["y-q", "U0VD"]}`
  expect scrubbed(settings, "token")
    == `{"a": "Basic YXBwOl9f__SECRET_3__UkVUXzFfXw==", "b": "__SECRET_2__", "token": ["__SECRET_2__", "__SECRET_3__"]}`
  expect report_of(settings, "token")[..3] == [
    "line 1: {one} in base64 at $.a.password (identified)",
    "line 1: __SECRET_3__ at $.a (copy)",
    "line 1: {two} at $.b (copy)",
  ]
}

test "new characters may spell a secret that appears nowhere else, even inside another run" {
  expect scrubbed(after([base64("U0VD")], base64("Basic YXBwOnB3LTE3")), "token")
    == after([one], base64("Basic YXBwOl9f__SECRET_3__UkVUXzJfXw=="))
}

test "a run that's only one once its neighbor is replaced is opened too" {
  expect scrubbed(after(["z-q", "tk7"], "tk7{base64("is z-q")}"), "token")
    == after([one, two], "{two}{base64("is {one}")}")

  // The second run's secret is what exposes the third.
  expect scrubbed(after(["tk7"], "tk7{base64("token=pw7")} pw7{base64("is tk7")}"), "token")
    == after([one], "{one}{base64("token={two}")} {two}{base64("is {one}")}")
}

test "an exposed run goes on into a line that was a run by itself" {
  front = "a".repeat(46)
  run = codec.base64_wrapped("{front}z-q, and z-q", 64, "\n")
  expect scrubbed(after(["z-q", "tk7"], "tk7{run}"), "token")
    == after([one, two], "{two}{base64("{front}{one}, and {one}")}\n")
}

test "a run isn't encoded again if an identified secret is its first line" {
  run = codec.base64_wrapped("{"abc".repeat(16)}is z-q", 64, "\n")
  expect scrubbed(after(["z-q"], "token={run}"), "token")
    == after([one], "token={two}\n{base64("is {one}")}\n")
}

test "a secret that's only found in what a copy leaves of a run is replaced once" {
  // Without the copy, which is the base64 of "myx", the name is listed.
  expect scrubbed(after(["bXl4"], base64(`myxtoken=z-q`) + " z-q"), "token")
    == after([one], "{one}{base64("token={two}")} {two}")
}

test "a run keeps its old padding if new padding would spell a secret with what follows" {
  expect scrubbed(after(["z-q1", "=}"], "\{{base64("it's z-q1")}}"), "token")
    == after([one, two], "\{{base64("it's {one}").trim_end_chars("=")}}")
}

test "a run keeps its old padding if it would otherwise join what follows to show a secret" {
  // What follows is too short to be a run by itself, and is the base64 of "is Zq".
  expect scrubbed(after(["Zq"], "{base64("Z%71, Zq, Zq !")}aXMgWnE"), "token")
    == after([one], "{base64("{one}, {one}, {one} !")}=aXMgWnE")
  expect scrubbed(
    after(["Zq"], "V1Zab1Rsb3haSFZTYWtKcFRXNVNjMWx0YjNoWFZURlZZVEpqUFEiIg==aXMgWnE"),
    "token",
  ).contains("=aXMgWnE")
}
