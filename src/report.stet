// Says where each replacement was made, in terms of the scrubbed file.
import printf
import ./copies { Finder }
import ./edits { Edit, Hit }
import ./escapes { Span, View }
import ./pieces { Outline }

// The hits are in the file's order, and each has a placeholder.
pub data Replacements { settings: [u8], hits: [Hit], placeholders: [Text] }

pub fn write(made: Replacements, outline: Outline, secrets: Finder) -> List<u8> {
  claim not secrets.has_copy_at_any_depth(result)

  var text = "", line = 1, counted_to = 0
  for index, hit in made.hits {
    line += made.settings[counted_to..hit.start].count(byte => byte == '\n')
    counted_to = hit.end
    piece = outline.pieces[hit.piece]
    reason = if piece.is_secret { "identified" } else { "copy" }
    path = made.path(outline, piece.place)
    text += "line {line}: {made.placeholders[index]} {piece.role.preposition} {path} ({reason})\n"
  }

  text += "{made.hits.size.with_noun("replacement", "replacements")}\n"
  for unused in outline.places.unmatched_lines() {
    text += "nothing matched line {unused} of the list\n"
  }

  without_secrets(text.into_bytes(), secrets)
}

fn Replacements.path(self, outline: Outline, place: Int) -> Text {
  steps = outline.places.steps_to(place).map(step => match step {
    :top => "$"
    :name(span) => ".{@scrubbed_text(span)}"
    :implied(name) => ".{name}"
    :passage => ""
    :index(index) => "[{index}]"
  })

  printf.replace_control_chars(steps.join(""))
}

// A name is shown as it's scrubbed, since it may hold a secret, or just a part of one.
fn Replacements.scrubbed_text(self, span: Span) -> Text {
  var text = List<u8>(), at = span.start
  for index in @hits.partition_point(hit => hit.end <= span.start)..@hits.size {
    hit = @hits[index]
    if hit.start >= span.end { break }
    if at < hit.start { text.extend(@settings[at..hit.start]) }
    text.extend(@placeholders[index])
    at = hit.end
  }

  if at < span.end { text.extend(@settings[at..span.end]) }
  text.utf8_lossy()
}

// A secret can still turn up, as one of the report's own words, across a path's dot, or in a listed
// key that the file keeps.
fn without_secrets(take text: List<u8>, secrets: Finder) -> List<u8> {
  claim not secrets.has_copy_at_any_depth(result)

  var mask = "***"
  while secrets.has_copy_at_any_depth(text) {
    text = masked(text, mask, secrets)

    // If the stars made a secret themselves, only deleting is sure to end.
    mask = ""
  }

  text
}

fn masked(text: [u8], mask: Str, secrets: Finder) -> List<u8> {
  view = View.of_file(text)
  found = secrets.find_plain(view, view.whole()) + secrets.find_escaped(view)
  if found.is_empty() { panic("the report's two searches disagree") }

  hits = edits.cover(found.map(occurrence => Hit {
    start: occurrence.span.start,
    end: occurrence.span.end,
    secret: occurrence.secret,
    piece: pieces.file,
  }))

  edits.apply(text, hits.map(hit => Edit { start: hit.start, end: hit.end, text: mask.bytes }))
}
