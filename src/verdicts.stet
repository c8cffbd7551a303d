// Decides between the lines of the list that match a name.

// `steps_left` is how many steps of the name come after the match, so the deepest has the fewest.
pub data Match { line: Int, is_exception: Bool, steps_left: Int }

// A password is a secret whatever the list says.
pub type Verdict = unlisted | excepted | sensitive | password

// The match that ends deepest decides, and an exception wins a tie.
pub fn decide(matches: [Match]) -> Verdict {
  claim (result is :unlisted) == matches.is_empty()
  claim result is not :password
  claim (result is :sensitive) == any rule in matches { prevails(rule, matches) }

  // A value is never given up unless an exception asks for it.
  claim if result is :excepted {
    any each in matches { each.is_exception }
  }

  deepest = matches.min_by(each => (each.steps_left, not each.is_exception)) else return :unlisted
  if deepest.is_exception { :excepted } else { :sensitive }
}

spec fn prevails(rule: Match, matches: [Match]) -> Bool {
  not rule.is_exception and every other in matches {
    if other.is_exception { rule.steps_left < other.steps_left }
  }
}

// Any match of a name is deeper than those that end above it.
pub fn Verdict.below(self, outer: Verdict) -> Verdict {
  if self is :unlisted or outer is :password { outer } else { self }
}

pub fn Verdict.is_secret(self) -> Bool { self is :sensitive | :password }

// A name that's written apart from its value, as an option's or a pair's is.
pub data Label { name: List<u8>, matches: List<Match>, is_password: Bool }

// `own` are the matches of the value's own key or index, which ends as deep as the label does.
pub fn Label.verdict(self, own: [Match]) -> Verdict {
  if @is_password { :password } else { decide(@matches + own) }
}

// An object may have several names, and there's no telling which is its value's. So one that's
// excepted has still matched, but as if it were above one that isn't.
pub fn Label.besides(self, other: Label) -> Label {
  is_mixed = @verdict([]).is_secret() != other.verdict([]).is_secret()
  var matches = List<Match>()
  for label in [self, other] {
    gives_way = is_mixed and not label.verdict([]).is_secret()
    for each in label.matches {
      matches.push_unique(
        if gives_way { Match { ..each, steps_left: Int.max_value() } } else { each }
      )
    }
  }

  Label { name: @name, matches, is_password: @is_password or other.is_password }
}
