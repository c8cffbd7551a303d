// The paths that lead into the settings, and which of them the list makes sensitive.
import ./escapes { Span }
import ./sensitive { Progress, Rules }
import ./verdicts { Label, Match, Verdict }

// A name is kept as its span in the file, so that the report can show it as it's scrubbed.
pub type Step = top | name(Span) | index(Int) | implied(Text) | passage

// The members of an object such as {"name": "TOKEN", "value": "X"}.
pub type Half = name | value

// The name of each such object, if it's listed or a password's, by the object's offset in the file.
pub type Pairs = Map<Int, Label>

type Place {
  outer: Int,
  step: Step,
  progress: Progress,
  verdict: Verdict,
  half: Half? = none,
  offset: Int? = none,  // where it is in the file, if it's an object
  pair: Int? = none,    // the offset of the object whose name selects a `value` member here
}

// A place is referred to by its index.
pub type Places {
  pub readonly rules: Rules,
  pairs: Pairs,
  places: List<Place>,
  matched_apart: Set<Int> = Set(),  // the lines that matched a name that's apart from its value
}

pub const top = 0

pub fn Places.new(take rules: Rules, take pairs: Pairs = Map()) -> Places {
  first = Place { outer: top, step: :top, progress: rules.start(), verdict: :unlisted }
  Places { rules, pairs, places: [first] }
}

// Adds the place that's one step below `outer`. Unless the list matches it, it's as that one is.
pub fn Places.add(edit self, outer: Int, take step: Step, name: [u8]) -> Int {
  progress = @rules.enter(@places[outer].progress, name)
  verdict = progress.verdict().below(@places[outer].verdict)
  @places.push(Place { outer, step, progress, verdict })
  @places.size - 1
}

// Adds the place of an object's member, which may be half of a pair.
pub fn Places.add_member(edit self, outer: Int, take step: Step, name: [u8]) -> Int {
  place = @add(outer, step, name)
  @places[place].half = half_named(name)
  if @label_for(outer, name) is some(label) { @select(place, outer, label) }

  place
}

fn half_named(name: [u8]) -> Half? {
  if name.equals_no_case_ascii("name") or name.equals_no_case_ascii("key") { return :name }
  if name.equals_no_case_ascii("value") { :value } else { none }
}

// Adds a place that's only sensitive by its own name. Otherwise a sensitive address's host and port
// would be hunted through the whole file.
pub fn Places.add_setting(edit self, outer: Int, take step: Step, name: [u8]) -> Int {
  place = @add(outer, step, name)
  @places[place].verdict = @places[place].progress.verdict()
  place
}

// Adds a place for a passage that has no name, and so isn't sensitive. Paths go on through it.
pub fn Places.add_passage(edit self, outer: Int) -> Int {
  @places.push(Place {
    outer,
    step: :passage,
    progress: @places[outer].progress,
    verdict: :unlisted,
    pair: @places[outer].pair,
  })

  @places.size - 1
}

// Adds a place for the object at this offset, so that its members can be told from any other's.
pub fn Places.add_object(edit self, outer: Int, offset: Int) -> Int {
  place = @add_passage(outer)
  @places[place].verdict = @places[outer].verdict
  @places[place].offset = offset
  @places[place].pair = if @pairs.has(offset) { offset } else { none }
  place
}

// The members of a text that has no braces are an object's too. If it's a comment in a pair, they
// also have that pair's name.
pub fn Places.add_text(edit self, outer: Int, offset: Int) -> Int {
  place = @add_object(outer, offset)
  around = @places[outer].pair else return place
  if @places[place].pair is some(own) {
    @pairs[own] = @pairs[own].besides(@pairs[around])
  } else {
    @places[place].pair = around
  }

  place
}

pub fn Places.make_sensitive(edit self, place: Int) { @places[place].verdict = :sensitive }

// A secret string is replaced whole, so even if it's a password, the list may except what's in it.
pub fn Places.enter_secret(edit self, place: Int) {
  if @is_sensitive(place) { @make_sensitive(place) }
}

// Gives a place a second name, which is written apart from it, below `outer`.
pub fn Places.select(edit self, place: Int, outer: Int, label: Label) {
  @places[place].verdict =
    label.verdict(@places[place].progress.matches).below(@places[place].verdict)
  @matched_apart.extend(@matches(outer, label.name).map(each => each.line))
  @note_matches(label.matches)
}

pub fn Places.is_sensitive(self, place: Int) -> Bool { @places[place].verdict.is_secret() }

// Returns what the list matches in a name below `outer`.
pub fn Places.matches(self, outer: Int, name: [u8]) -> List<Match> {
  @rules.enter(@places[outer].progress, name).matches
}

// A name in free text may get no place, or one for just one way to read it. But the lines that
// matched it in any way have matched too.
pub fn Places.note_matches(edit self, matches: [Match]) {
  for each in matches { @matched_apart.add(each.line) }
}

// Returns the pair's name, if a member below `outer` is its value.
pub fn Places.label_for(self, outer: Int, name: [u8]) -> Label? {
  pair = try @places[outer].pair
  if half_named(name) is some(:value) { @pairs[pair] } else { none }
}

pub fn Places.is_half(self, place: Int) -> Bool { @places[place].half is not none }

// Returns which half of a pair the text at this place may be, and its object's place.
pub fn Places.half_at(self, place: Int, text: Span) -> (Half, Int)? {
  member = @places[place]
  is_key = member.step is :name(key) and key.covers(text)
  if is_key { none } else { (try member.half, member.outer) }
}

pub fn Places.offset_of(self, object: Int) -> Int? { @places[object].offset }

// Returns the steps from the top of the file to a place.
pub fn Places.steps_to(self, place: Int) -> List<Step> {
  var steps: List<Step> = [@places[place].step], current = place
  while current != top {
    current = @places[current].outer
    steps.push(@places[current].step)
  }

  steps.reversed()
}

// Returns the lines of the list that matched nowhere.
pub fn Places.unmatched_lines(self) -> List<Int> {
  var matched = copy @matched_apart
  for place in @places {
    for each in place.progress.matches { matched.add(each.line) }
  }

  @rules.lines().filter(line => not matched.has(line))
}
