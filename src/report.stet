// Says where each replacement was made, in terms of the scrubbed file.
import printf
import ./edits { Hit }
import ./escapes { Span }
import ./pieces { Outline }

// The hits are in the file's order, and each has a placeholder.
pub data Replacements { settings: [u8], hits: [Hit], placeholders: [Text] }

pub fn write(made: Replacements, outline: Outline, secrets: [List<u8>]) -> List<u8> {
  claim every secret in secrets { not result.contains(secret) }

  var text = "", line = 1, counted_to = 0
  for index, hit in made.hits {
    line += made.settings[counted_to..hit.start].count(byte => byte == '\n')
    counted_to = hit.end
    piece = outline.pieces[hit.piece]
    reason = if piece.is_secret { "identified" } else { "copy" }
    path = made.path(outline, piece.place)
    text += "line {line}: {made.placeholders[index]} {piece.role.preposition} {path} ({reason})\n"
  }

  text += "{made.hits.size.with_noun("replacement", "replacements")}\n"
  for unused in outline.places.unmatched_lines() {
    text += "nothing matched line {unused} of the list\n"
  }

  without_secrets(text.into_bytes(), secrets)
}

fn Replacements.path(self, outline: Outline, place: Int) -> Text {
  steps = outline.places.steps_to(place).map(step => match step {
    :top => "$"
    :name(span) => ".{@scrubbed_text(span)}"
    :implied(name) => ".{name}"
    :passage => ""
    :index(index) => "[{index}]"
  })

  printf.replace_control_chars(steps.join(""))
}

// A name is shown as it's scrubbed, since it may hold a secret, or just a part of one.
fn Replacements.scrubbed_text(self, span: Span) -> Text {
  var text = List<u8>(), at = span.start
  for index in @hits.partition_point(hit => hit.end <= span.start)..@hits.size {
    hit = @hits[index]
    if hit.start >= span.end { break }
    if at < hit.start { text.extend(@settings[at..hit.start]) }
    text.extend(@placeholders[index])
    at = hit.end
  }

  if at < span.end { text.extend(@settings[at..span.end]) }
  text.utf8_lossy()
}

// A secret can still turn up by chance, as one of the report's own words or across a path's dot.
fn without_secrets(take text: List<u8>, secrets: [List<u8>]) -> List<u8> {
  claim every secret in secrets { not result.contains(secret) }

  var mask = "***"
  loop {
    found = secrets_in(text, secrets)
    if found.is_empty() { return text }
    for secret in found { text = text.replace(secret, mask) }

    // If the stars made a secret themselves, only deleting is sure to end.
    mask = ""
  }
}

// Searching for each secret would be slow if there were thousands, so most are ruled out first by
// their last four bytes.
fn secrets_in(text: [u8], secrets: [List<u8>]) -> List<List<u8>> {
  claim if result.is_empty() {
    every secret in secrets { not text.contains(secret) }
  }

  var quads = Set<u32>()
  for at in 0..text.size - 3 {
    invariant every before in 0..at { quads.has(text.load_le32(before)) }

    quads.add(text.load_le32(at))
  }

  secrets.filter(
    secret => (secret.size < 4 or quads.has(secret.load_le32(secret.size - 4)))
      and text.contains(secret)
  )
}
