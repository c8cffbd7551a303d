// The paths that lead into the settings, and which of them the list makes sensitive.
import ./escapes { Span }
import ./sensitive { Progress, Rules }

// A name is kept as its span in the file, so that the report can show it as it's scrubbed.
pub type Step = top | name(Span) | index(Int) | implied(Text) | passage

type Place { outer: Int, step: Step, progress: Progress, is_sensitive: Bool }

// A place is referred to by its index.
pub type Places {
  pub readonly rules: Rules,
  places: List<Place>,
  matched_apart: Set<Int> = Set(),  // the lines that matched a name that's apart from its value
}

pub const top = 0

pub fn Places.new(take rules: Rules) -> Places {
  first = Place { outer: top, step: :top, progress: rules.start(), is_sensitive: false }
  Places { rules, places: [first] }
}

// Adds the place that's one step below `outer`. All that's inside a sensitive place is sensitive.
pub fn Places.add(edit self, outer: Int, take step: Step, name: [u8]) -> Int {
  progress = @rules.enter(@places[outer].progress, name)
  is_sensitive = progress.is_match() or @is_sensitive(outer)
  @places.push(Place { outer, step, progress, is_sensitive })
  @places.size - 1
}

// Adds a place that's only sensitive by its own name. Otherwise a sensitive address's host and port
// would be hunted through the whole file.
pub fn Places.add_setting(edit self, outer: Int, take step: Step, name: [u8]) -> Int {
  place = @add(outer, step, name)
  @places[place].is_sensitive = @places[place].progress.is_match()
  place
}

// Adds a place for a passage that has no name, and so isn't sensitive. Paths go on through it.
pub fn Places.add_passage(edit self, outer: Int) -> Int {
  @places.push(Place {
    outer,
    step: :passage,
    progress: @places[outer].progress,
    is_sensitive: false,
  })

  @places.size - 1
}

// Makes a place sensitive because of a name that's written apart from it, below `outer`.
pub fn Places.select(edit self, place: Int, outer: Int, name: [u8]) {
  @places[place].is_sensitive = true
  @matched_apart.extend(@rules.enter(@places[outer].progress, name).matched_lines)
}

pub fn Places.is_sensitive(self, place: Int) -> Bool { @places[place].is_sensitive }

// Returns whether the list matches a name below `outer`.
pub fn Places.is_listed(self, outer: Int, name: [u8]) -> Bool {
  @rules.enter(@places[outer].progress, name).is_match()
}

// Returns the steps from the top of the file to a place.
pub fn Places.steps_to(self, place: Int) -> List<Step> {
  var steps: List<Step> = [@places[place].step], current = place
  while current != top {
    current = @places[current].outer
    steps.push(@places[current].step)
  }

  steps.reversed()
}

// Returns the lines of the list that matched nowhere.
pub fn Places.unmatched_lines(self) -> List<Int> {
  var matched = copy @matched_apart
  for place in @places { matched.extend(place.progress.matched_lines) }
  @rules.lines().filter(line => not matched.has(line))
}
