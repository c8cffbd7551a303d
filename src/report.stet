// Says where each replacement was made, in terms of the scrubbed file.
import printf
import ./copies { Finder }
import ./edits { Edit, Hit }
import ./escapes { Span, View }
import ./pieces { Outline }
import ./placeholders { Names }

// The hits are in the file's order, and each has a placeholder. Those in one run of base64 all have
// that run's offsets. The changes are in order, and include the ones in the runs' texts.
// Those that were made in the file itself are also in `applied`.
pub data Replacements {
  settings: [u8],
  hits: [Hit],
  placeholders: read Names,
  changes: [Edit],
  applied: [Edit],
}

pub fn write(made: Replacements, outline: Outline, secrets: Finder) -> List<u8> {
  claim not secrets.is_shown_by(result)

  // Nothing is masked unless it has to be.
  claim if not secrets.is_shown_by(draft(made, outline)) { result == draft(made, outline) }

  without_secrets(draft(made, outline), secrets)
}

// The report before any masking. It begins with an entry for each replacement, in order.
pub fn draft(made: Replacements, outline: Outline) -> List<u8> {
  claim made.entries(outline).join("").bytes.is_prefix_of(result)

  var text = made.entries(outline).join("")
  text += "{made.hits.size.with_noun("replacement", "replacements")}\n"
  for unused in outline.places.unmatched_lines() {
    text += "nothing matched line {unused} of the list\n"
  }

  text.into_bytes()
}

pub fn Replacements.entries(self, outline: Outline) -> List<Text> {
  claim result.size == @hits.size
  claim every index, entry in result { @names_line_and_placeholder(entry, index) }

  lines = edits.lines_of(@settings, @applied)
  var entries = List<Text>()
  for hit in @hits {
    line = lines[edits.index_at(@applied, hit.start)]
    piece = outline.pieces[hit.piece]
    reason = if piece.is_secret { "identified" } else { "copy" }
    path = @path(outline, piece.place)
    placeholder = @placeholders[hit.secret]
    is_in_base64 = piece.span().start > @settings.size
    preposition = if is_in_base64 { piece.role.in_base64 } else { piece.role.preposition }
    entries.push("line {line}: {placeholder} {preposition} {path} ({reason})\n")
  }

  entries
}

// The line is the one of the scrubbed file where the hit's edit was written.
pub spec fn Replacements.names_line_and_placeholder(self, entry: [u8], index: Int) -> Bool {
  hit = @hits.get(index) else return false
  in_front = edits.in_front(@settings, @applied, edits.count_before(@applied, hit.start))
  line = signed_decimal(edits.line_after(in_front))
  @placeholders.get(hit.secret) is some(placeholder)
    and ("line ".bytes + line + ": ".bytes + placeholder.bytes + " ".bytes).is_prefix_of(entry)
}

fn Replacements.path(self, outline: Outline, place: Int) -> Text {
  steps = outline.places.steps_to(place).map(step => match step {
    :top => "$"
    :name(span) => ".{@scrubbed_text(outline, span)}"
    :implied(name) => ".{name}"
    :passage => ""
    :index(index) => "[{index}]"
  })

  printf.replace_control_chars(steps.join(""))
}

// A name is shown as it's scrubbed, since it may hold a secret, or just a part of one.
fn Replacements.scrubbed_text(self, outline: Outline, span: Span) -> Text {
  var text = List<u8>(), at = span.start
  for change in @changes[@changes.partition_point(each => each.end <= span.start)..] {
    if change.start >= span.end { break }
    if change.start == change.end { continue }
    if at < change.start {
      text.extend(outline.written(Span { start: at, end: change.start }))
    }

    text.extend(change.text)
    at = change.end
  }

  if at < span.end { text.extend(outline.written(Span { ..span, start: at })) }
  text.utf8_lossy()
}

// A secret can still turn up, as one of the report's own words, across a path's dot, or in a listed
// key that the file keeps. So can a run of base64 that holds one.
fn without_secrets(take text: List<u8>, secrets: Finder) -> List<u8> {
  claim not secrets.is_shown_by(result)
  claim if not secrets.is_shown_by(old text) { result == old text }

  var mask = "***"
  while secrets.has_copy_at_any_depth(text) or secrets.has_copy_in_base64(text) {
    text = masked(text, mask, secrets)

    // If the stars made a secret themselves, only deleting is sure to end.
    mask = ""
  }

  text
}

fn masked(text: [u8], mask: Str, secrets: Finder) -> List<u8> {
  view = View.of_text(text)
  found = secrets.find_plain(view, view.whole())
    + secrets.find_escaped(view)
    + secrets.find_in_base64(view)
  if found.is_empty() { panic("the report's two searches disagree") }

  hits = edits.cover(found.map(occurrence => occurrence.as_hit()))
  edits.apply(text, hits.map(hit => Edit { start: hit.start, end: hit.end, text: mask.bytes }))
}
