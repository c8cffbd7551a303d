// Puts a secret at a drawn path, and then comments out or damages the JSON around it. The list has
// to select just what it would in a valid document.
import json
import ./helpers { scrubbed, shortened }

table Step | open: Str | label: Str  | close: Str | in_path: Str {
  member   | "\{"      | "\"key\": " | "}"        | ".key"
  item     | "["       | ""          | "]"        | "[1]"
}

type Steps = List<Step> where 1 <= it.size <= 5
type Damage = line_comments | block_comment | cut_short | cut_in_value | single_quotes

data Recipe {
  steps: Steps,
  damage: Damage,
  is_number: Bool,
  breaks_after_keys: Bool,
  intact_steps: u8,  // how many containers are outside the comment
  listed_steps: u8,  // how much of the path the list has
}

fn Recipe.listed(self) -> Int { 1 + Int(@listed_steps) % @steps.size }

// Each container has another value first. That one's only a string if the list doesn't select it.
fn Recipe.opening(self, depth: Int) -> Text {
  step = @steps[depth]
  other = if depth < @listed() { "\"kept, [\"" } else { "null" }
  "{step.open}\n{step.label.replace("key", "other")}{other},\n"
}

// Returns the entry of the container at this depth that leads to the value.
fn Recipe.entry(self, depth: Int, value: Str) -> Text {
  label = @steps[depth].label + if @breaks_after_keys { "\n" } else { "" }
  if depth + 1 == @steps.size { return label + value }
  "{label}{@opening(depth + 1)}{@entry(depth + 1, value)}\n{@steps[depth + 1].close}"
}

fn Recipe.settings(self, value: Str) -> Text {
  whole = "{@opening(0)}{@entry(0, value)}\n{@steps[0].close}"
  depth = Int(@intact_steps) % @steps.size
  entry = @entry(depth, value)
  before_value = whole.cut_text(value).0
  match @damage {
    :line_comments => whole.replace(entry, "// {entry.replace("\n", "\n  // ")},")
    :block_comment => whole.replace(entry, "/* {entry}, */")
    :cut_short => json.quote(before_value + value)
    :cut_in_value => json.quote(before_value + value.trim_suffix("\""))
    :single_quotes => json.quote(whole.replace("\"", "'"))
  }
}

test "a path selects the same value in a comment or in damaged JSON" (recipe: Recipe) {
  list = "$" + recipe.steps[..recipe.listed()].map(step => step.in_path).join("")
  settings = recipe.settings(if recipe.is_number { "4821" } else { `"Zq"` })
  expected = if recipe.is_number {
    is_in_string = recipe.damage is not (:line_comments | :block_comment)
    settings.replace("4821", if is_in_string { `\"__SECRET_1__\"` } else { `"__SECRET_1__"` })
  } else {
    settings.replace("Zq", "__SECRET_1__")
  }

  expect scrubbed(settings, list) == expected
}

test "a setting that's been commented out is still a secret" {
  expect shortened(`{/* "password": "z\"q", */ "a": "z\"q"} // password: y q`)
    == `{/* "password": "<1>", */ "a": "<1>"} // password: <2>`
  expect shortened(`{"password": {/* "old": 77, "on": true */}}`)
    == `{"password": {/* "old": "<1>", "on": true */}}`
}

test "members are found in text that isn't valid JSON" {
  expect shortened(json.quote(`sent {"db": {"k": ["zq"]}, 'k' : 'x', db.k: "yq"} twice`), "db.k")
    == json.quote(`sent {"db": {"k": ["<1>"]}, 'k' : 'x', db.k: "<2>"} twice`)
  expect shortened(json.quote(`{"a": {"dsn":"u:yq@tcp(h)","password": "z q`))
    == json.quote(`{"a": {"dsn":"u:<1>@tcp(h)","password": "<2>`)
}

test "a block that's been commented out line by line keeps its paths" {
  expect shortened("\{\n// \"db\": \{\n//   \"key\": \"zq\"\n// },\n// \"key\": \"y\"\n}", "db.key")
    == "\{\n// \"db\": \{\n//   \"key\": \"<1>\"\n// },\n// \"key\": \"y\"\n}"
}

test "an item that's been commented out is still an item" {
  expect shortened(`{"password": [/* "zq", 77, */ "yq" /* the "main" one, from 2024 */]}`)
    == `{"password": [/* "<1>", "<2>", */ "<3>" /* the "main" one, from 2024 */]}`
  expect shortened(`{"a": [/* {"key": "zq"}, */ {"key": "yq"}]}`, "$.a[*].key")
    == `{"a": [/* {"key": "<1>"}, */ {"key": "<2>"}]}`
}

test "a listed key's values are secrets even if they aren't valid JSON" {
  expect shortened(json.quote(`{"password": {"a": "zq", "b": ["yq`))
    == json.quote(`{"password": {"a": "<1>", "b": ["<2>`)
  expect shortened(`"{'password': ['zq'], 'a': ['y']}"`) == `"{'password': ['<1>'], 'a': ['y']}"`
  expect shortened(`{} // password: {z9!q`) == `{} // password: <1>`
}

test "a path selects an item that's commented out, and a string that's cut short" {
  settings = [
    `{`,
    `  // "db": {`,
    `  //   "keys": ["ka-51", "kb-62"]`,
    `  // },`,
    `  "log": "{\"id\": 7, \"pin\": \"pn-73",`,
    `  "note": "ka-51 kb-62 pn-73"`,
    `}`,
  ]
  expected = [
    `{`,
    `  // "db": {`,
    `  //   "keys": ["ka-51", "<1>"]`,
    `  // },`,
    `  "log": "{\"id\": 7, \"pin\": \"<2>",`,
    `  "note": "ka-51 <1> <2>"`,
    `}`,
  ]
  expect shortened(settings.join("\n"), "$.db.keys[1]\n$.log.pin") == expected.join("\n")
}
