// The list of sensitive key names and paths. Each line is a rule: a series of steps that may begin
// at any depth, or only at the top if it starts with `$`. A key name is just a rule with one step.
// One that follows a `!` is an exception.
import glob
import unicode
import ./verdicts { Match, Verdict }
import ./words { skip_back }

pub table Problem | message: Str {
  no_name         | "expected a key name or a path"
  punctuation     | "write one name or path on a line, with no quotes, commas or comment after it"
  any_depth       | "`..` and `**` aren't supported, but a path with no `$` matches at any depth"
  double_negative | "an exception has just one `!`"
}

pub data InvalidLine { line: Int, problem: Problem }
pub data EmptyList {}
pub data OnlyExceptions {}

// Each step is a wildcard pattern in lower case.
type Rule { line: Int, is_exception: Bool, is_anchored: Bool, steps: List<Text>, spaces: Int }
pub type Rules { rules: List<Rule> }

// The first `steps` steps of a rule have matched.
type Partial { rule: Int, steps: Int }

// How far the rules have got at one place in the settings.
pub type Progress {
  partials: List<Partial> = [],
  pub readonly matches: List<Match> = [],  // the rules that the latest key completed
}

// Keys are split just as rules are, so that "db.password" and "Db:Password" act like nested keys.
const step_starts = ascii_set(".:[")
const step_separators = ascii_set_where(c => step_starts.has(c) or c == ']')
const list_punctuation = ascii_set("\"',")

pub fn parse(text: Str) -> Rules {
  var rules = List<Rule>()
  for index, written in text.trim_prefix("\u{FEFF}").lines() {
    line = unicode.trim(written)
    if line.is_empty() or line.starts_with("#") { continue }
    rules.push(parse_line(line, index + 1))
  }

  if rules.is_empty() { fail EmptyList {} }
  if rules.all(rule => rule.is_exception) { fail OnlyExceptions {} }
  Rules { rules }
}

fn parse_line(text: Str, line: Int) -> Rule {
  rule = unicode.trim(text.strip_prefix("!") else return parse_rule(text, line))
  if rule.starts_with("!") { fail InvalidLine { line, problem: :double_negative } }
  Rule { ..parse_rule(rule, line), is_exception: true }
}

// Other programs' syntax is refused, because it would match nothing and so leave a secret in place.
fn parse_rule(text: Str, line: Int) -> Rule {
  if text.find_in(list_punctuation) is not none or text.words().any(is_comment_start) {
    fail InvalidLine { line, problem: :punctuation }
  }

  if text.contains("..") or text.contains("**") { fail InvalidLine { line, problem: :any_depth } }

  is_anchored = text == "$" or text.starts_with("$.") or text.starts_with("$[")
  steps = split_steps(if is_anchored { text.trim_prefix("$") } else { text })
  if steps == [""] { fail InvalidLine { line, problem: :no_name } }

  Rule {
    line,
    is_exception: false,
    is_anchored,
    steps: steps.map(step => escape_all_but_stars(step)),
    spaces: text.count(" "),
  }
}

fn is_comment_start(word: Str) -> Bool { word.starts_with("#") or word == "//" }

fn escape_all_but_stars(step: Str) -> Text { step.replace(`\`, `\\`).replace("?", `\?`) }

// Every name has at least one step, even if it's empty.
fn split_steps(name: Str) -> List<Text> {
  lowered = unicode.lower(name)
  steps = lowered.split_in(step_separators).filter(step => not step.is_empty()).map(s => copy s)
  if steps.is_empty() { [""] } else { steps }
}

// Returns the last step of a flattened key, as it's written. Unlike `split_steps`, it doesn't pass
// over an empty step, so the value of "auth[]" isn't taken to be all of `auth`.
pub fn last_step(name: [u8]) -> [u8] {
  path = name.trim_end_chars("]")
  path[skip_back(path, 0, path.size, byte => not step_starts.has(byte))..]
}

pub fn Rules.lines(self) -> List<Int> { @rules.map(rule => rule.line) }

pub fn Rules.most_spaces(self) -> Int { @rules.map(rule => rule.spaces).max() else 0 }

pub fn Rules.has_exceptions(self) -> Bool { @rules.any(rule => rule.is_exception) }

pub fn Rules.has_space(self, line: Int) -> Bool {
  @rules.any(rule => rule.line == line and rule.spaces > 0)
}

// Returns whether a key is just one of the names that the list makes sensitive, stars aside.
pub fn Rules.has_name(self, key: [u8]) -> Bool {
  name = unicode.lower(key.utf8_lossy())
  @rules.any(rule => not rule.is_exception and rule.steps.any(step => step.trim_chars("*") == name))
}

// Returns the progress at the top of the file.
pub fn Rules.start(self) -> Progress {
  var partials = List<Partial>()
  for index, rule in @rules {
    if rule.is_anchored { partials.push(Partial { rule: index, steps: 0 }) }
  }

  Progress { partials }
}

// Returns the progress below a key, a parameter's name or a list's index.
pub fn Rules.enter(self, outer: Progress, name: [u8]) -> Progress {
  var partials = outer.partials, matches = List<Match>()
  steps = split_steps(name.utf8_lossy())
  for depth, step in steps {
    var advanced = List<Partial>()
    for index, rule in @rules {
      if not rule.is_anchored { partials.push(Partial { rule: index, steps: 0 }) }
    }

    for partial in partials {
      rule = @rules[partial.rule]
      if not glob.matches_wildcard(rule.steps[partial.steps], step) { continue }
      if partial.steps + 1 == rule.steps.size {
        steps_left = steps.size - 1 - depth
        matches.push(Match { line: rule.line, is_exception: rule.is_exception, steps_left })
      } else {
        advanced.push(Partial { ..partial, steps: partial.steps + 1 })
      }
    }

    partials = advanced
  }

  Progress { partials, matches }
}

pub fn Progress.verdict(self) -> Verdict { verdicts.decide(@matches) }
