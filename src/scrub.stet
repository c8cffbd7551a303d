// Identifies the secrets, finds their copies, and replaces both. It uses no ports.
import ./copies { Finder, Occurrence }
import ./edits { Edit, Hit }
import ./pieces { Outline, Piece }
import ./placeholders
import ./sensitive { Rules }

pub data Scrubbed { settings: List<u8> }

pub fn scrub(settings: [u8], take rules: Rules) -> Scrubbed {
  outline = pieces.outline(settings, rules)
  (secrets, identified) = identify(outline.pieces)
  finder = Finder.new(secrets)
  hits = edits.cover(identified + find_copies(outline, finder))
  names = placeholders.assign(
    hits.map(hit => secrets[hit.secret][..]),
    finder,
    outline.pieces.map(piece => piece.view.bytes[..]),
  )

  Scrubbed { settings: edits.apply(settings, edits_for(hits, names, outline.pieces)) }
}

// Returns the different secrets, and a hit for each piece that is one.
fn identify(all_pieces: [Piece]) -> (List<List<u8>>, List<Hit>) {
  var secrets = Map<List<u8>, Int>(), hits = List<Hit>()
  for index, piece in all_pieces {
    if not piece.is_secret { continue }
    secret = secrets.get_or_insert(piece.view.bytes, secrets.size)
    hits.push(Hit { start: piece.span().start, end: piece.span().end, secret, piece: index })
  }

  (secrets.keys(), hits)
}

// The same bytes can spell two secrets, and then the first hit wins. So the likeliest readings come
// first: a piece's own text, then that text decoded further, and then its spelling in the file.
fn find_copies(outline: Outline, finder: Finder) -> List<Hit> {
  var hits = List<Hit>()
  file = outline.pieces[0]
  for index in reverse 1..outline.pieces.size {
    piece = outline.pieces[index]
    found = finder.find_plain(piece.view, piece.view.whole())
      + finder.find_escaped(piece.view)
      + finder.find_plain(file.view, piece.span())
    for occurrence in found { hits.push(fit(outline, index, occurrence)) }
  }

  hits
}

// Makes a hit that takes whole escapes, since half of one would leave its string invalid.
fn fit(outline: Outline, holder: Int, occurrence: Occurrence) -> Hit {
  piece = outline.innermost(holder, occurrence.span)
  span = outline.pieces[piece].view.widen(occurrence.span)
  Hit { start: span.start, end: span.end, secret: occurrence.secret, piece }
}

// A number that gets a placeholder becomes a string.
fn edits_for(hits: [Hit], names: [Text], all_pieces: [Piece]) -> List<Edit> {
  var changes = List<Edit>()
  for index, hit in hits {
    piece = all_pieces[hit.piece]
    if piece.is_number and hits.get(index - 1)?.piece != hit.piece {
      changes.push(quote_at(piece.span().start))
    }

    changes.push(Edit { start: hit.start, end: hit.end, text: names[index].bytes })
    if piece.is_number and hits.get(index + 1)?.piece != hit.piece {
      changes.push(quote_at(piece.span().end))
    }
  }

  changes
}

fn quote_at(offset: Int) -> Edit { Edit { start: offset, end: offset, text: "\"".bytes } }
