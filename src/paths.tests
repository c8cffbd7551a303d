// Draws lists and settings from a few names, and works out what README.md says each rule matches.
import json
import ./scrub
import ./sensitive

// `steps` are the nested keys that a key counts as.
table Key | text: Str | steps: Str {
  a       | "a"       | "a"
  b       | "b"       | "b"
  ab      | "ab"      | "ab"
  capital | "A"       | "a"
  dotted  | "a.b"     | "a b"
  colon   | "B:a"     | "b a"
}

// `matches` are all the steps that a pattern matches, of those that the settings can have.
table Pattern | text: Str | matches: Str {
  a           | "a"       | "a"
  capital_b   | "B"       | "b"
  starts_a    | "a*"      | "a ab"
  has_b       | "*b*"     | "b ab"
  anything    | "*"       | "a b ab 0 1"
  first       | "0"       | "0"
  second      | "1"       | "1"
}

type Patterns = List<Pattern> where 1 <= it.size <= 3
data Rule { is_anchored: Bool, patterns: Patterns }
type Rules = List<Rule> where 1 <= it.size <= 3

// The way to one value. An item is the second in its list, after a null.
type Step = key(Key) | item | into_string
type Steps = List<Step> where it.size <= 5
data Value { key: Key, steps: Steps }

fn Rule.text(self) -> Text {
  var text = if @is_anchored { "$" } else { "" }
  for pattern in @patterns {
    text += if pattern is :first | :second { "[{pattern.text}]" } else { ".{pattern.text}" }
  }

  copy text.trim_prefix(".")
}

// Returns whether the rule matches a path, or any place above it.
fn Rule.covers(self, path: Str) -> Bool {
  steps = path.words().list()
  for start in 0..if @is_anchored { 1 } else { steps.size } {
    matched = List.filled_by(@patterns.size, index => {
      steps.get(start + index) is some(step) and @patterns[index].matches.words().has(step)
    })

    if not matched.has(false) { return true }
  }

  false
}

fn path_of(steps: [Step]) -> Text {
  steps
    .map(step => match step {
      :key(key) => key.steps
      :item => "1"
      :into_string => ""
    })
    .join(" ")
}

fn shown_path(steps: [Step]) -> Text {
  "$"
    + steps
      .map(step => match step {
        :key(key) => ".{key.text}"
        :item => "[1]"
        :into_string => ""
      })
      .join("")
}

fn nested(steps: [Step], text: Str) -> Text {
  step = steps.first() else return json.quote(text)
  inner = nested(steps[1..], text)
  match step {
    :key(key) => "\{\"{key.text}\": {inner}}"
    :item => "[null, {inner}]"
    :into_string => json.quote(inner)
  }
}

// Returns how many steps lead to the string that's replaced. A sensitive string is replaced whole.
fn steps_to_secret(steps: [Step], rules: [Rule]) -> Int? {
  for count in 1..=steps.size {
    is_string = steps.get(count) is none | some(:into_string)
    if is_string and rules.any(rule => rule.covers(path_of(steps[..count]))) { return count }
  }

  none
}

// Returns the paths of the value and of the nulls on the way to it.
fn paths_in(steps: [Step]) -> List<Text> {
  var paths: List<Text> = [path_of(steps)]
  for index, step in steps {
    if step is :item { paths.push("{path_of(steps[..index])} 0") }
  }

  paths
}

test "a list selects just the values that its rules match" (rules: Rules, values: List<Value>) {
  var settings = "", expected = "", report = "", count = 0, paths = List<Text>()
  for index, value in values {
    steps = [Step.key(value.key)] + value.steps
    paths += paths_in(steps)
    member = "\"{value.key.text}\": {nested(value.steps, "Z{index}Z")},\n"
    settings += member
    if steps_to_secret(steps, rules) is some(size) {
      count += 1
      expected += "\"{value.key.text}\": {nested(steps[1..size], "__SECRET_{count}__")},\n"
      report += "line {index + 1}: __SECRET_{count}__ at {shown_path(steps[..size])} (identified)\n"
    } else {
      expected += member
    }
  }

  report += if count == 1 { "1 replacement\n" } else { "{count} replacements\n" }
  for index, rule in rules {
    if not paths.any(path => rule.covers(path)) {
      report += "nothing matched line {index + 1} of the list\n"
    }
  }

  result = scrub.scrub("\{{settings}}", sensitive.parse(rules.map(rule => rule.text()).join("\n")))
  expect result.settings.utf8_lossy() == "\{{expected}}"
  expect result.report.utf8_lossy() == report
}
