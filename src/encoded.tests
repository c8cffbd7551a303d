import codec { base64 }
import json
import ./scrub
import ./sensitive

fn scrubbed(settings: Str, list: Str = "token") -> Text {
  scrub.scrub(settings, sensitive.parse(list)).settings.utf8_lossy()
}

fn report_of(settings: Str, list: Str = "token") -> List<Text> {
  scrub.scrub(settings, sensitive.parse(list)).report.utf8_lossy().lines().map(line => copy line)
}

// Returns settings that have these secrets, and then this text.
fn after(secrets: [Str], text: Str) -> Text {
  "\{\"token\": {json.encode(secrets.map(secret => copy secret))}, \"a\": {json.quote(text)}}"
}

const one = "__SECRET_1__"
const two = "__SECRET_2__"

test "a copy is replaced in a run, however it lines up" {
  settings = [
    `{`,
    `  "a": "aXQgd2FzIHRrLTc3eA==",`,
    `  "b": "c28gaXQgd2FzIHRrLTc3eC4=",`,
    `  "c": "YW5kIHNvIGl0IHdhcyB0ay03N3g=",`,
    `  "d": "dGhlbjogdGstNzd4IGFnYWlu",`,
    `  "e": "bm90IHRoZSBvbmU6IHRrLTc3MDA=", // d2FzIHRrLTc3eA==`,
    `  "token": "tk-77x"`,
    `}`,
  ]
  expected = [
    `{`,
    `  "a": "aXQgd2FzIF9fU0VDUkVUXzFfXw==",`,
    `  "b": "c28gaXQgd2FzIF9fU0VDUkVUXzFfXy4=",`,
    `  "c": "YW5kIHNvIGl0IHdhcyBfX1NFQ1JFVF8xX18=",`,
    `  "d": "dGhlbjogX19TRUNSRVRfMV9fIGFnYWlu",`,
    `  "e": "bm90IHRoZSBvbmU6IHRrLTc3MDA=", // d2FzIF9fU0VDUkVUXzFfXw==`,
    `  "token": "__SECRET_1__"`,
    `}`,
  ]
  expect scrubbed(settings.join("\n")) == expected.join("\n")
}

test "a run keeps its alphabet and its lack of padding, but not its escapes" {
  settings = [
    `{`,
    `  "slash": "d2h5Pz8\/IHRva2VuPXRrLTg4",`,
    `  "safe": "https://h/cb/d2h5Pz8_IGl0J3MgdGstODg/done",`,
    `  "bare": "eyJvbGQiOiAidGstODgifQ",`,
    `  "query": "https://h/?state=aXQgd2FzIHRrLTg4Lg%3D%3D&v=2"`,
    `}`,
  ]
  expected = [
    `{`,
    `  "slash": "d2h5Pz8/IHRva2VuPV9fU0VDUkVUXzFfXw==",`,
    `  "safe": "https://h/cb/d2h5Pz8_IGl0J3MgX19TRUNSRVRfMV9f/done",`,
    `  "bare": "eyJvbGQiOiAiX19TRUNSRVRfMV9fIn0",`,
    `  "query": "https://h/?state=aXQgd2FzIF9fU0VDUkVUXzFfXy4=&v=2"`,
    `}`,
  ]
  expect scrubbed(settings.join("\n")) == expected.join("\n")
}

test "a run of several lines is written on one" {
  settings = [
    `{`,
    `  "userData": "IyEvYmluL3NoCiMgU3RhcnQgdGhlIHNob3AuCnJ1biAtLWRiIHBvc3RncmVzOi8vYXBwOnB3LWxv\nbmctOTVAZGIvc2hvcCAtLWZhc3QK\n",`,
    `  "old": "pw-long-95"`,
    `}`,
  ]
  expected = [
    `{`,
    `  "userData": "IyEvYmluL3NoCiMgU3RhcnQgdGhlIHNob3AuCnJ1biAtLWRiIHBvc3RncmVzOi8vYXBwOl9fU0VDUkVUXzFfX0BkYi9zaG9wIC0tZmFzdAo=\n",`,
    `  "old": "__SECRET_1__"`,
    `}`,
  ]
  expect scrubbed(settings.join("\n")) == expected.join("\n")
}

test "a run with no secret stays as it's written" {
  settings = [
    `{`,
    `  // Basic settings for the shop`,
    `  "token": "tk-99",`,
    `  "auth": "b2F1dGgy",`,
    `  "motto": "dGltZTpub29u",`,
    `  "claims": "eyJhbGciOiJub25lIn0.eyJzdWIiOiJhbm4ifQ.",`,
    `  "path": "d2h5Pz8\/IG5vIHJlYXNvbg==",`,
    `  "icon": "data:image/png;base64,iVBORw0KGgoAAAANSUhEUg=="`,
    `}`,
  ].join("\n")
  expect scrubbed(settings) == settings.replace("tk-99", one)
}

test "a placeholder that a run already has is skipped" {
  expect scrubbed(after(["z-q"], base64(one))) == after([two], base64(one))
}

test "a copy in a run's old characters only counts if the run isn't encoded again" {
  expect scrubbed(after(["z-q", "ei1x"], base64("is z-q.")))
    == after([one, two], base64("is {one}."))
  expect scrubbed(after(["z-q", "ei15"], base64("z-y, so"))) == after([one, two], "{two}LCBzbw==")
  expect scrubbed(after(["z-q", "ei1x."], "{base64("is z-q")}. Yes"))
    == after([one, two], "{base64("is {one}")}{two} Yes")
}

test "the report gives the line where the run starts, and says that it's base64 once" {
  inner = base64("\{\"token\": 4821, \"{base64("is z-q")}\": 1 /* z-q */}")
  settings = [
    `{"token": "z-q", /*`,
    codec.base64_wrapped("z-q{" ".repeat(90)}z-q", 64, "\n"),
    "*/ \"a\": \"{base64("[\"{inner}\"]")}\",",
    "\"{base64("was z-q")}\": 4821}",
  ]
  expect report_of(settings.join("\n")) == [
    "line 1: {one} at $.token (identified)",
    "line 2: {one} in a comment in base64 at $ (copy)",
    "line 2: {one} in a comment in base64 at $ (copy)",
    "line 4: {two} in base64 at $.a[0].token (identified)",
    "line 4: {one} in the key in base64 at $.a[0].{base64("is {one}")} (copy)",
    "line 4: {one} in a comment in base64 at $.a[0] (copy)",
    "line 5: {one} in the key in base64 at $.{base64("was {one}")} (copy)",
    "line 5: {two} at $.{base64("was {one}")} (copy)",
    "8 replacements",
  ]
}

test "a secret that's one run is replaced plainly, and its text is another secret" {
  text = "z-q1{each("", "\n", "\r\n")}"
  (before, end) = each(
    (`"token": "`, `"`),
    (`"token": "`, `\n"`),
    (`"a": "pg://ann:`, `@db"`),
    (`"a": "a\\/b password=`, `"`),
  )
  settings = "\{{before}{base64(text).percent_encode()}{end}, \"b\": \"z-q1\"}"
  expect scrubbed(settings) == "\{{before}{one}{end.trim_prefix(`\n`)}, \"b\": \"{two}\"}"
}

test "only one final line end is left out of a run's secret" {
  expect scrubbed(after([base64("z-q1\n\n")], "z-q1\n z-q1")) == after([one], "{two} z-q1")
}

test "a copy of a secret that's a run is replaced plainly, even with its padding" {
  expect scrubbed(after(["cHctMTctMQ"], "cHctMTctMQ==")) == after([one], "{one}==")
}

test "each value of a sensitive run's document is a secret, to any depth" {
  document = base64("\{\"b\": [77, \"{base64("z-q1")}\"]}")
  expect scrubbed("[\"password={document}\", \"77 z-q1\"]")
    == `["password=__SECRET_1__", "__SECRET_2__ __SECRET_3__"]`
}

test "a run that's part of a secret is searched, but its text isn't a secret" {
  claims = base64(`{"sub": "ann", "token": "z-q"}`)
  expect scrubbed(after(["Bearer {claims}.x"], "ann z-q")) == after([one], "ann {two}")
  expect report_of(after(["Bearer {claims}.x"], "")).last() == "1 replacement"
}
