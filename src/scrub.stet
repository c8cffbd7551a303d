// Identifies the secrets, finds their copies, and replaces both. It uses no ports.
import ./base64 { Run, encodes }
import ./copies { Finder }
import ./edits { Edit, Hit }
import ./escapes { Span, spells }
import ./leftovers
import ./opened_runs { Opened }
import ./pieces { Outline, Piece }
import ./placeholders { Names, Style }
import ./reading
import ./report { Replacements }
import ./rewriting { Padding, Rewrite }
import ./search
import ./sensitive { Rules }

part promises, proofs/scrub

pub data Scrubbed { settings: List<u8>, report: List<u8>, account: ProofOnly<Account> }

pub data NoPlaceholders {}

// Which numbers are put in quotes when they get a placeholder. The file's own always are.
type Quoting = all_numbers | outermost_numbers

pub fn scrub(settings: [u8], take rules: Rules) -> Scrubbed {
  claim if succeeds {
    findings = result.account.findings
    identical(findings.outline, reading.outline(settings, old rules, findings.exposed))
  }

  claim if succeeds { result.account.findings.has_just_the_secrets() }
  claim if succeeds { result.leaves_no_secret(old rules) }
  claim if succeeds { result.account.findings.replaces_every_secret() }
  claim if succeeds { result.account.keeps_the_files_hits(settings) }
  claim if succeeds { result.account.gives_each_its_own_placeholder() }
  claim if succeeds { result.changes_only_the_hits(settings) }
  claim if succeeds { result.account.rewrites_only_the_hits() }
  claim if succeeds { result.account.has_an_entry_for_each_hit(settings) }
  claim if succeeds { result.has_each_hit_on_its_line(settings) }
  claim if succeeds {
    account = result.account
    result.has_whole_report(report.draft(account.replacements(settings), account.findings.outline))
  }

  findings = examine(settings, rules)

  // Quotes, padding or a placeholder can spell a secret together with their neighbors, so only a
  // file that's been searched again is returned.
  for padding in Padding.all {
    for quoting in Quoting.all {
      for style in Style.all {
        if write(settings, findings, style, quoting, padding) is some(scrubbed) { return scrubbed }
      }
    }
  }

  fail NoPlaceholders {}
}

// Returns none if a secret would be left.
fn write(
  settings: [u8],
  findings: Findings,
  style: Style,
  quoting: Quoting,
  padding: Padding,
) -> Scrubbed? {
  proved require findings.has_their_finder() and edits.are_apart(findings.chosen)
  claim if result is some(scrubbed) {
    identical(scrubbed.account.findings, findings)
      and scrubbed.leaves_no_secret(findings.outline.places.rules)
      and scrubbed.account.keeps_the_files_hits(settings)
      and scrubbed.account.gives_each_its_own_placeholder()
      and scrubbed.changes_only_the_hits(settings)
      and scrubbed.account.rewrites_only_the_hits()
      and scrubbed.account.has_an_entry_for_each_hit(settings)
      and scrubbed.has_each_hit_on_its_line(settings)
      and scrubbed.has_whole_report(
        report.draft(scrubbed.account.replacements(settings), findings.outline)
      )
  }

  Findings { outline, secrets, finder, runs, .. } = findings
  hits = findings.chosen.filter(hit => rewriting.is_in_result(hit.start, runs, settings.size))
  order = numbering_order(hits, runs, secrets.size)
  names =
    try placeholders.assign(order, style, finder, outline.pieces.map(piece => piece.view.bytes[..]))
  changes = edits_for(hits, names, outline, quoting)
  rewrites = rewriting.rewrite(runs, changes, padding, finder, names)
  written = rewriting.all_changes(changes, rewrites)
  applied = written.filter(change => change.start <= settings.size)
  scrubbed = edits.apply(settings, applied)
  if not leftovers.has_none(scrubbed, finder, outline.places.rules) { return none }

  entries = rewriting.entries(hits, rewrites, runs, outline, settings.size)
  prove every hit in hits {
    if hit.start <= settings.size {
      edits.is_written(scrubbed, settings, applied, hit, names[hit.secret].bytes)
    }
  } by {
    if hit.start <= settings.size {
      edits.writes_each(settings, applied, hit, names[hit.secret].bytes)
    }
  }

  made = Replacements { settings, hits: entries, placeholders: names, changes: written, applied }
  Scrubbed {
    settings: scrubbed,
    report: report.write(made, outline, finder),
    account: proof_only(
      Account { findings, hits, names, changes, rewrites, written, applied, entries }
    ),
  }
}

// A run's new characters may spell any secret, so those that appear nowhere else are numbered last.
fn numbering_order(hits: [Hit], runs: [Opened], secret_count: Size) -> List<Int> {
  require every hit in hits { 0 <= hit.secret < secret_count }
  claim every secret in result { 0 <= secret < secret_count }
  claim every hit in hits { result.has(hit.secret) }

  shown = rewriting.in_reading_order(hits, runs).map(hit => hit.secret)
  if runs.is_empty() { shown } else { shown + List.filled_by(secret_count, secret => secret) }
}

pub data Findings {
  exposed: List<List<Run>>,
  outline: Outline,
  secrets: List<List<u8>>,
  finder: Finder,
  chosen: List<Hit>,   // in the file, and in the text of any run
  runs: List<Opened>,  // those that are encoded again
}

// Cutting a secret out of a stretch of base64's characters can leave a run that wasn't one before.
// That may hold more secrets, so the settings are read again with it opened.
fn examine(settings: [u8], rules: Rules) -> Findings {
  claim if succeeds {
    identical(result.outline, reading.outline(settings, rules, result.exposed))
  }

  claim if succeeds { identical(result.outline.places.rules, rules) }
  claim if succeeds { result.has_just_the_secrets() and result.has_their_finder() }
  claim if succeeds {
    result.replaces_every_secret() and edits.are_apart(result.chosen)
  }

  var exposed = List<List<Run>>()
  loop {
    outline = reading.outline(settings, rules, exposed)
    (secrets, identified) = identify(outline)
    finder = Finder.new(secrets)
    (chosen, runs) = cover_with_copies(identified, outline, finder)

    // An exposed run may have lines that were opened without it.
    var more = search.find_runs_between(rewriting.replaced_spans(chosen, []), outline)
    if more.is_empty() and not runs.is_empty() {
      more = search.find_runs_between(rewriting.replaced_spans(chosen, runs), outline)
    }

    if more.is_empty() {
      return Findings { exposed, outline, secrets, finder, chosen, runs }
    }

    exposed.push(more)
  }
}

// Returns the different secrets, and a hit for each piece that is one.
fn identify(outline: Outline) -> (List<List<u8>>, List<Hit>) {
  claim are_the_secrets(result.0, outline.pieces, outline)
  claim are_different(result.0)
  claim are_their_hits(result.1, outline.pieces.size, result.0, outline)

  var known = Set<List<u8>>()
  for piece in outline.pieces {
    invariant every text in known { is_identified(text, outline) }

    if piece.is_secret { known.add(piece.view.bytes) }
  }

  var secrets = Map<List<u8>, Int>(), hits = List<Hit>()
  for index, piece in outline.pieces {
    invariant every text, number in secrets {
      0 <= number < secrets.size and secrets.keys()[number] == text
    }

    invariant are_their_hits(hits, index, secrets.keys(), outline)

    if not piece.is_secret { continue }
    secret = secrets.get_or_insert(secret_text(outline, piece, known), secrets.size)
    hits.push(Hit { start: piece.span().start, end: piece.span().end, secret, piece: index })
  }

  (secrets.keys(), hits)
}

// A plus in a query is a space, unless keeping it gives a secret that's known from elsewhere.
fn secret_text(outline: Outline, piece: Piece, known: Set<List<u8>>) -> List<u8> {
  proved require every text in known { is_identified(text, outline) }
  claim reads_as(piece, result, outline)

  if piece.escaping is :form {
    with_plus = keeping_plus(outline, piece)
    if known.has(with_plus) { return with_plus }
  }

  piece.view.bytes
}

fn keeping_plus(outline: Outline, piece: Piece) -> List<u8> {
  holder = outline.pieces[piece.holder].view
  holder.decode(holder.from_file(piece.span()), :percent).bytes
}

// Cutting a secret out can change how the text beside it decodes. Without its "a%", what's left of
// "a%41%42" is a copy of "41B". Each round covers more bytes, so this ends.
// Also returns the runs that are encoded again.
fn cover_with_copies(
  identified: [Hit],
  outline: Outline,
  finder: Finder,
) -> (List<Hit>, List<Opened>) {
  claim covers(result.0, identified) and edits.are_apart(result.0)

  var copies = search.find_copies(outline, finder)
  loop {
    runs = rewriting.choose(identified, copies, outline)

    // The identified hits are in front, so they win over a copy on the same bytes.
    found = identified + rewriting.outside(copies, runs)
    hits = edits.cover(found)
    uncovered = search.find_copies_between(rewriting.replaced_spans(hits, runs), outline, finder)
    if uncovered.is_empty() { return (hits, runs) }
    copies += uncovered
  }
}

// A number that gets a placeholder becomes a string. In a nested document, a neighboring hit may
// have taken one end of the number.
fn edits_for(hits: [Hit], names: Names, outline: Outline, quoting: Quoting) -> List<Edit> {
  claim are_edits_for(result, hits, names, outline)

  var changes = List<Edit>()
  for index, hit in hits {
    piece = outline.pieces[hit.piece]
    is_quoted = piece.is_number and (quoting is :all_numbers or piece.holder == pieces.file)
    previous = hits.get(index - 1)
    next = hits.get(index + 1)
    if is_quoted and previous?.piece != hit.piece {
      start = max(piece.span().start, previous?.end else 0)
      changes.push(insertion(start, outline.quote_in(piece.holder)))
    }

    changes.push(Edit { start: hit.start, end: hit.end, text: names[hit.secret].bytes })
    if is_quoted and next?.piece != hit.piece {
      end = min(piece.span().end, next?.start else piece.span().end)
      changes.push(insertion(end, outline.quote_in(piece.holder)))
    }
  }

  changes
}

fn insertion(offset: Int, text: Str) -> Edit {
  Edit { start: offset, end: offset, text: text.bytes }
}
