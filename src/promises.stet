// The terms of `scrub`'s claims. None of this is built into the program.
part of scrub

// What `scrub` worked from, and what it did.
pub data Account {
  findings: Findings,
  hits: List<Hit>,  // what it replaced
  names: Names,
  changes: List<Edit>,
  rewrites: List<Rewrite>,
  written: List<Edit>,  // the changes, and those of the rewrites
  applied: List<Edit>,  // those of them that are in the file itself
  entries: List<Hit>,   // what it reported
}

// The piece's text is this secret. A plus in a query may be kept, if that gives another's text.
spec fn reads_as(piece: Piece, secret: [u8], outline: Outline) -> Bool {
  secret == piece.view.bytes
    or (piece.escaping is :form
      and is_identified(secret, outline)
      and keeping_plus(outline, piece) returns _
      and secret == keeping_plus(outline, piece))
}

spec fn is_identified(text: [u8], outline: Outline) -> Bool {
  any piece in outline.pieces { piece.is_secret and piece.view.bytes == text }
}

spec fn are_the_secrets(secrets: [List<u8>], among: [Piece], outline: Outline) -> Bool {
  every piece in among {
    if piece.is_secret {
      any secret in secrets { reads_as(piece, secret, outline) }
    }
  }
    and every secret in secrets {
      any piece in among { piece.is_secret and reads_as(piece, secret, outline) }
    }
}

// Every piece that was identified is among the secrets, and nothing else is.
pub spec fn Findings.has_just_the_secrets(self) -> Bool {
  are_the_secrets(@secrets, @outline.pieces, @outline)
}

// Neither the settings nor the report spells a secret, however it's escaped, and nor does any
// run of base64 in them.
pub spec fn Scrubbed.leaves_no_secret(self, rules: Rules) -> Bool {
  every secret in @account.findings.secrets {
    leftovers.is_free_of(@settings, secret, rules)
      and not spells(@report, secret)
      and not encodes(@report, secret)
  }
}

// Each piece that was identified is replaced, and as the right secret.
pub spec fn Findings.replaces_every_secret(self) -> Bool {
  every piece in @outline.pieces {
    if piece.is_secret { is_replaced(piece.extent(), @chosen, @secrets, @outline) }
  }
}

// No byte of the span is left, and no hit that begins in it stops short of its end. A hit on just
// these bytes is for the secret that was identified there, unless it runs on from another hit.
spec fn is_replaced(span: Span, hits: [Hit], secrets: [List<u8>], outline: Outline) -> Bool {
  every offset in span.start..span.end { edits.is_hit(hits, offset) } and every index, hit in hits {
    if span.start <= hit.start { span.end <= hit.end }
      and if hit.start == span.start and hit.end == span.end and not edits.runs_on(hits, index) {
        is_hit_on_secret(hit, secrets, outline)
      }
  }
}

// The hit is on all of a piece that was identified, and is for the secret that the piece holds.
spec fn is_hit_on_secret(hit: Hit, secrets: [List<u8>], outline: Outline) -> Bool {
  outline.pieces.get(hit.piece) is some(piece)
    and piece.is_secret
    and hit.start == piece.extent().start
    and hit.end == piece.extent().end
    and secrets.get(hit.secret) is some(secret)
    and reads_as(piece, secret, outline)
}

// A hit is only left out if it's in the text of a run, which may itself have been replaced.
pub spec fn Account.keeps_the_files_hits(self, given: [u8]) -> Bool {
  every hit in @hits { @findings.chosen.has(hit) } and every hit in @findings.chosen {
    if hit.start <= given.size { @hits.has(hit) }
  }
}

// Two secrets have the same placeholder exactly when they're the same bytes.
pub spec fn Account.gives_each_its_own_placeholder(self) -> Bool {
  secrets = @findings.secrets
  every hit in @hits { @names.has(hit.secret) } and every first, first_name in @names {
    0 <= first < secrets.size and every second, second_name in @names {
      (first_name == second_name) == (secrets.get(first) == secrets.get(second))
    }
  }
}

// The scrubbed settings are the given ones, with a placeholder in place of each hit, and new
// characters in place of each run that's encoded again.
pub spec fn Scrubbed.changes_only_the_hits(self, given: [u8]) -> Bool {
  Account { changes, rewrites, written, applied, .. } = @account
  @settings == edits.edited(given, applied)
    and applied == written.filter(change => change.start <= given.size)
    and are_edits_for(changes, @account.hits, @account.names, @account.findings.outline)
    and is_permutation(written, changes + rewrites.map(each => each.change))
    and if @account.findings.runs.is_empty() { written == changes }
}

// The text of a run that's encoded again differs only by replacements, and by runs inside it.
pub spec fn Account.rewrites_only_the_hits(self) -> Bool {
  @rewrites.size == @findings.runs.size and every each in @rewrites {
    each.is_faithful(@findings.runs, @names) and each.is_made_of(@changes, @rewrites)
  }
}

pub spec fn Account.has_an_entry_for_each_hit(self, given: [u8]) -> Bool {
  rewriting.are_entries_for(@entries, @hits, @findings.runs, given.size)
}

// The report takes an entry's line from what's in front of its edit. Outside base64, that's just
// what the result has in front of the hit's placeholder, whatever runs were encoded again there.
pub spec fn Scrubbed.has_each_hit_on_its_line(self, given: [u8]) -> Bool {
  every hit in @account.hits {
    if hit.start <= given.size {
      @account.names.get(hit.secret) is some(name)
        and edits.is_written(@settings, given, @account.applied, hit, name.bytes)
    }
  }
}

// Each hit is replaced with its placeholder, in order. Any other edit adds a quote to a number.
spec fn are_edits_for(changes: [Edit], hits: [Hit], names: Names, outline: Outline) -> Bool {
  replacing = changes.filter(change => change.start != change.end)
  replacing.size == hits.size
    and every index, hit in hits {
      replacing[index].start == hit.start
        and replacing[index].end == hit.end
        and names.get(hit.secret) is some(name)
        and replacing[index].text == name.bytes
    }
    and every change in changes {
      if change.start == change.end {
        any hit in hits { is_quote_for(change, hit, outline) }
      }
    }
}

spec fn is_quote_for(change: Edit, hit: Hit, outline: Outline) -> Bool {
  outline.pieces.get(hit.piece) is some(piece)
    and piece.is_number
    and outline.quote_in(piece.holder) returns _
    and change.text == outline.quote_in(piece.holder).bytes
}

pub fn Account.replacements(self, settings: [u8]) -> Replacements {
  Replacements {
    settings,
    hits: @entries,
    placeholders: @names,
    changes: @written,
    applied: @applied,
  }
}

// The report is the draft, which has an entry for each hit, unless that would spell a secret.
pub spec fn Scrubbed.has_whole_report(self, draft: [u8]) -> Bool {
  @report == draft or any spelling: List<u8> {
    copies.is_spelling(spelling, @account.findings.secrets)
      and (spells(draft, spelling) or encodes(draft, spelling))
  }
}
