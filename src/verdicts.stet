// Decides between the lines of the list that match a name.

// `steps_left` is how many steps of the name come after the match, so the deepest has the fewest.
pub data Match { line: Int, is_exception: Bool, steps_left: Int }

pub type Verdict = unlisted | excepted | sensitive

// The match that ends deepest decides, and an exception wins a tie.
pub fn decide(matches: [Match]) -> Verdict {
  claim (result is :unlisted) == matches.is_empty()
  claim (result is :sensitive) == any rule in matches { prevails(rule, matches) }

  // A value is never given up unless an exception asks for it.
  claim if result is :excepted {
    any each in matches { each.is_exception }
  }

  deepest = matches.min_by(each => (each.steps_left, not each.is_exception)) else return :unlisted
  if deepest.is_exception { :excepted } else { :sensitive }
}

spec fn prevails(rule: Match, matches: [Match]) -> Bool {
  not rule.is_exception and every other in matches {
    if other.is_exception { rule.steps_left < other.steps_left }
  }
}

// Any match of a name is deeper than those that end above it.
pub fn Verdict.below(self, outer: Verdict) -> Verdict {
  if self is :unlisted { outer } else { self }
}
