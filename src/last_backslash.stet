// A secret may end in a backslash. Once it's written into other text, that looks like the start of
// an escape, and a decoder joins it to whatever comes next. This matters at three stages:
// - When the secret is identified in pasted text, `is_escaping_of` checks how it was read.
// - When copies are found, `without_overruns` drops those that took the next escape's backslashes.
// - When a copy is widened to whole escapes, `end_before_mark` keeps the mark after it.
import ./copies { Occurrence }
import ./escapes { Span, View }
import ./pieces { Outline }
import ./words { skip_back }

// The marks that mean the same with a backslash in front as without one.
const plain_marks = ascii_set_where(
  c => c is ' '..='~' and not (c.is_letter() or c.is_digit() or c is '"' | '\'' | '\\')
)

// Returns whether a copy that's written like this would be decoded to the secret.
pub fn is_escaping_of(written: [u8], secret: [u8]) -> Bool {
  // The comma stands for what follows a copy, which a last backslash mustn't take.
  not secret.has('\\')
    or escapes.unescape(concat([written, ","]), :backslash) == concat([secret, ","])
}

// Once `a%5C\u0026` is decoded, its two backslashes look like one that's escaped. But no encoder
// writes one so, and a copy that's complete without the backslashes after it doesn't take them.
pub fn without_overruns(found: [Occurrence], outline: Outline, holder: Int) -> List<Occurrence> {
  all = Set.of(found)
  found.filter(each => {
    var index = outline.innermost(holder, each.span)
    loop {
      span = without_last_backslashes(outline.pieces[index].view, each.span)
      if span.end < each.span.end and all.has(Occurrence { ..each, span }) { return false }
      if index == holder { return true }
      index = outline.pieces[index].holder
    }
  })
}

fn without_last_backslashes(view: View, span: Span) -> Span {
  Span { start, end } = view.from_file(span)
  Span { ..span, end: view.offset_in_file(skip_back(view.bytes, start, end, byte => byte == '\\')) }
}

// Returns where a copy in this piece ends, if the mark after it is to be kept even if the copy
// seems to escape it. That's so for a plain mark, and for a backslash after a decoded %5C.
pub fn end_before_mark(copy_span: Span, outline: Outline, index: Int) -> Int? {
  piece = outline.pieces[index]
  if piece.escaping is not (:backslash | :pasted(_)) { return none }

  holder = outline.pieces[piece.holder]
  spelled = holder.view.from_file(copy_span)
  next = try holder.view.bytes.get(spelled.end)
  is_kept = plain_marks.has(next) or (next == '\\' and holder.escaping is :percent | :form)
  if is_kept { holder.view.in_file(spelled).end } else { none }
}
