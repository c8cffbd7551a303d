// Why the hits that are chosen replace each secret that was identified.
part of scrub

// There's a hit for each secret among the first `count` pieces, and for nothing else.
spec fn are_their_hits(hits: [Hit], count: Int, secrets: [List<u8>], outline: Outline) -> Bool {
  every hit in hits { is_hit_on_secret(hit, secrets, outline) }
    and every index, piece in outline.pieces {
      if index < count and piece.is_secret {
        any hit in hits { hit.piece == index }
      }
    }
}

// What `edits.cover` does for the hits that come first, whatever is found after them.
spec fn covers(chosen: [Hit], first: [Hit]) -> Bool {
  every hit in first {
    every offset in hit.start..hit.end { edits.is_hit(chosen, offset) }
  }
    and every index, part in chosen {
      edits.outlasts(part, first)
        and (edits.runs_on(chosen, index)
          or edits.is_first_on_its_bytes(part, first)
          or is_on_other_bytes(part, first))
    }
}

spec fn is_on_other_bytes(part: Hit, hits: [Hit]) -> Bool {
  every hit in hits { hit.start != part.start or hit.end != part.end }
}

spec fn are_different(secrets: [List<u8>]) -> Bool {
  every i, first in secrets {
    every j, second in secrets { (first == second) == (i == j) }
  }
}

// The finder looks for just the secrets, each of which is listed once.
spec fn Findings.has_their_finder(self) -> Bool {
  are_different(@secrets)
    and every secret in @secrets { @finder.spellings().has(secret) }
    and every spelling in @finder.spellings() { copies.is_spelling(spelling, @secrets) }
}
