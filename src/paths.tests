// Draws lists and settings from a few names, and works out what README.md says each rule matches.
import codec
import json
import random
import ./helpers { result_of }

// `steps` are the nested keys that a key counts as.
table Key | text: Str | steps: Str {
  a       | "a"       | "a"
  b       | "b"       | "b"
  ab      | "ab"      | "ab"
  capital | "A"       | "a"
  dotted  | "a.b"     | "a b"
  colon   | "B:a"     | "b a"
}

// `matches` are all the steps that a pattern matches, of those that the settings can have.
table Pattern | text: Str | matches: Str {
  a           | "a"       | "a"
  capital_b   | "B"       | "b"
  starts_a    | "a*"      | "a ab"
  has_b       | "*b*"     | "b ab"
  anything    | "*"       | "a b ab 0 1"
  first       | "0"       | "0"
  second      | "1"       | "1"
}

type Patterns = List<Pattern> where 1 <= it.size <= 3
data Rule { is_anchored: Bool, patterns: Patterns }
type Rules = List<Rule> where 1 <= it.size <= 3
type Exceptions = List<Rule> where it.size <= 3
data Line { rule: Rule, is_exception: Bool }

// The way to one value. An item is the second in its list, after a null.
type Step = key(Key) | item | into_string
type Steps = List<Step> where it.size <= 5
data Value { key: Key, steps: Steps }

fn Rule.text(self) -> Text {
  var text = if @is_anchored { "$" } else { "" }
  for pattern in @patterns {
    text += if pattern is :first | :second { "[{pattern.text}]" } else { ".{pattern.text}" }
  }

  copy text.trim_prefix(".")
}

// Returns how many steps of a path lead to the end of the rule's deepest match, or 0 if it has
// none.
fn Rule.depth_in(self, path: Str) -> Int {
  steps = path.words().list()
  for start in reverse 0..if @is_anchored { 1 } else { steps.size } {
    matched = List.filled_by(@patterns.size, index => {
      steps.get(start + index) is some(step) and @patterns[index].matches.words().has(step)
    })

    if not matched.has(false) { return start + @patterns.size }
  }

  0
}

fn is_sensitive(path: Str, lines: [Line]) -> Bool {
  deepest = lines.map(line => line.rule.depth_in(path)).max() else 0
  deepest > 0 and not lines.any(line => line.is_exception and line.rule.depth_in(path) == deepest)
}

fn path_of(steps: [Step]) -> Text {
  steps
    .map(step => match step {
      :key(key) => key.steps
      :item => "1"
      :into_string => ""
    })
    .join(" ")
}

fn shown_path(steps: [Step]) -> Text {
  "$"
    + steps
      .map(step => match step {
        :key(key) => ".{key.text}"
        :item => "[1]"
        :into_string => ""
      })
      .join("")
}

fn nested(steps: [Step], text: Str) -> Text {
  step = steps.first() else return json.quote(text)
  inner = nested(steps[1..], text)
  match step {
    :key(key) => "\{\"{key.text}\": {inner}}"
    :item => "[null, {inner}]"
    :into_string => json.quote(inner)
  }
}

// Returns how many steps lead to the string that's replaced. A sensitive string is replaced whole.
fn steps_to_secret(steps: [Step], lines: [Line]) -> Int? {
  for count in 1..=steps.size {
    is_string = steps.get(count) is none | some(:into_string)
    if is_string and is_sensitive(path_of(steps[..count]), lines) { return count }
  }

  none
}

// Returns the paths of the value and of the nulls on the way to it.
fn paths_in(steps: [Step]) -> List<Text> {
  var paths: List<Text> = [path_of(steps)]
  for index, step in steps {
    if step is :item { paths.push("{path_of(steps[..index])} 0") }
  }

  paths
}

fn lines_of(rules: [Rule], exceptions: [Rule]) -> List<Line> {
  rules.map(rule => Line { rule, is_exception: false })
    + exceptions.map(rule => Line { rule, is_exception: true })
}

fn list_of(lines: [Line]) -> Text {
  lines.map(line => (if line.is_exception { "!" } else { "" }) + line.rule.text()).join("\n")
}

// Returns the report's last lines.
fn unmatched_in(paths: [Text], lines: [Line]) -> Text {
  var report = ""
  for index, line in lines {
    if paths.all(path => line.rule.depth_in(path) == 0) {
      report += "nothing matched line {index + 1} of the list\n"
    }
  }

  report
}

test "a list selects just the values that its rules match" (rules: Rules, values: List<Value>) {
  expect_selected(lines_of(rules, []), values)
}

test "the deepest match decides, in any order of the lines" (
  rules: Rules,
  exceptions: Exceptions,
  values: List<Value>,
  seed: u64,
) {
  var lines = lines_of(rules, exceptions), rng = random.new(seed)
  rng.shuffle(edit lines)
  expect_selected(lines, values)
}

fn expect_selected(lines: [Line], values: [Value]) {
  var settings = "", expected = "", report = "", count = 0, paths = List<Text>()
  for index, value in values {
    steps = [Step.key(value.key)] + value.steps
    paths += paths_in(steps)
    member = "\"{value.key.text}\": {nested(value.steps, "Z{index}Z")},\n"
    settings += member
    if steps_to_secret(steps, lines) is some(size) {
      count += 1
      expected += "\"{value.key.text}\": {nested(steps[1..size], "__SECRET_{count}__")},\n"
      report += "line {index + 1}: __SECRET_{count}__ at {shown_path(steps[..size])} (identified)\n"
    } else {
      expected += member
    }
  }

  report += if count == 1 { "1 replacement\n" } else { "{count} replacements\n" }
  report += unmatched_in(paths, lines)
  result = result_of("\{{settings}}", list_of(lines))
  expect result.settings.utf8_lossy() == "\{{expected}}"
  expect result.report.utf8_lossy() == report
}

// The other ways to write a name and its value.
table Form    | text: Str {
  query       | "https://h/?NAME=VALUE&"
  semicolons  | ";NAME=VALUE;"
  line        | "NAME=VALUE\nmore"
  quoted      | "NAME='VALUE'"
  option      | "run --NAME VALUE -v"
  member      | "see 'NAME': 'VALUE'"
  cut_short   | "see 'NAME': 'VALUE"
  bare_member | "see 'NAME': VALUE"
}

// A name with a colon can also be read from after that, which a plain path can't say.
type PlainKey = Key where it is not :colon

test "the deepest match decides for a name in free text too" (
  rules: Rules,
  exceptions: Exceptions,
  key: PlainKey,
  form: Form,
  is_encoded: Bool,
) {
  lines = lines_of(rules, exceptions)

  // With padding, the run's own characters would be the name of a setting.
  var written = form.text.replace("NAME", key.text)
  while is_encoded and written.replace("VALUE", "Zq").size % 3 != 0 { written += "\n" }

  is_secret = is_sensitive(key.steps, lines)
  settings = form_with(written, "Zq", is_encoded)
  result = result_of(settings, list_of(lines))
  expect result.settings.utf8_lossy()
    == if is_secret { form_with(written, "__SECRET_1__", is_encoded) } else { settings }
  count = if is_secret { "1 replacement" } else { "0 replacements" }
  expect result.report.ends_with("{count}\n{unmatched_in([key.steps], lines)}")
}

fn form_with(written: Str, value: Str, is_encoded: Bool) -> Text {
  text = written.replace("VALUE", value)
  json.quote(if is_encoded { codec.base64(text) } else { text })
}
