// Decides which occurrences of secrets to replace when they overlap, and applies the replacements.

// Bytes of the file that spell a secret. `piece` is the piece of the settings that holds them.
pub data Hit { start: Int, end: Int, secret: Int, piece: Int } where 0 <= start < end

pub data Edit { start: Int, end: Int, text: List<u8> }

pub spec fn is_hit(hits: [Hit], offset: Int) -> Bool {
  any hit in hits { hit.start <= offset < hit.end }
}

pub spec fn is_part_of(part: Hit, hit: Hit) -> Bool {
  part.secret == hit.secret
    and part.piece == hit.piece
    and hit.start <= part.start
    and part.end == hit.end
}

// No hit that has begun by the start of this part goes on past its end.
pub spec fn outlasts(part: Hit, hits: [Hit]) -> Bool {
  every hit in hits {
    if hit.start <= part.start { hit.end <= part.end }
  }
}

// The hit begins just where the one before it ends, so its front may have been trimmed.
pub spec fn runs_on(hits: [Hit], index: Int) -> Bool {
  0 < index < hits.size and hits[index - 1].end == hits[index].start
}

pub spec fn is_first_on_its_bytes(part: Hit, hits: [Hit]) -> Bool {
  any index, hit in hits {
    hit == part and every earlier in 0..index {
      hits[earlier].start != part.start or hits[earlier].end != part.end
    }
  }
}

// Chooses as few hits as will cover all the rest, and trims the front of any that overlaps the one
// before it. Of two hits on the same bytes, the earlier in `hits` wins.
pub fn cover(hits: [Hit]) -> List<Hit> {
  // No byte of any secret is left.
  claim every offset: Int {
    if is_hit(hits, offset) { is_hit(result, offset) }
  }

  // Nothing else is replaced, and nothing is replaced twice or as the wrong secret.
  claim every part in result {
    any hit in hits { is_part_of(part, hit) }
  }

  claim every i in 1..result.size { result[i - 1].end <= result[i].start }

  // A secret is only split between two replacements if the first began before it did.
  claim every part in result { outlasts(part, hits) }

  // A hit that doesn't run on from another is whole, and the first that was found on its bytes.
  claim every i, part in result { runs_on(result, i) or is_first_on_its_bytes(part, hits) }

  sorted = hits.sorted_by(hit => hit.start)
  var chosen = List<Hit>(), covered_to = 0, next = 0
  while next < sorted.size {
    invariant covered_to == (chosen.last()?.end else 0)
    invariant every offset: Int {
      if is_hit(sorted[..next], offset) { is_hit(chosen, offset) }
    }

    // The last chosen hit began no later than any that's left, so those have no gap behind them.
    invariant every i in next..sorted.size {
      every offset in sorted[i].start..covered_to { is_hit(chosen, offset) }
    }

    invariant every hit in sorted[..next] { hit.end <= covered_to }
    invariant every part in chosen { outlasts(part, sorted) }

    // Only a longer hit takes the place of `longest`, so a tie goes to the one that's sorted first.
    invariant every i, part in chosen { runs_on(chosen, i) or is_first_on_its_bytes(part, sorted) }

    spec first = next
    spec var longest_at = next
    start = max(covered_to, sorted[next].start)
    var longest = sorted[next]
    while next < sorted.size and sorted[next].start <= start {
      invariant every i in first..next { sorted[i].start <= start and sorted[i].end <= longest.end }
      invariant first <= longest_at <= next
        and longest_at < sorted.size
        and longest == sorted[longest_at]
        and longest.start <= start
      invariant every i in first..longest_at { sorted[i].end < longest.end }

      if sorted[next].end > longest.end {
        longest = sorted[next]
        spec longest_at = next
      }

      next += 1
    }

    if longest.end > start {
      chosen.push(Hit { ..longest, start })
      covered_to = longest.end
    }
  }

  prove every part in chosen {
    if is_first_on_its_bytes(part, sorted) { is_first_on_its_bytes(part, hits) }
  } by {
    sorting_keeps_the_first(part, hits, sorted)
  }

  chosen
}

proof fn sorting_keeps_the_first(part: Hit, hits: [Hit], sorted: [Hit]) {
  require keeps_ties(sorted, hits, (a, b) => a.start < b.start)
  require is_first_on_its_bytes(part, sorted)
  claim is_first_on_its_bytes(part, hits)

  if hits.find_where(hit => hit.start == part.start and hit.end == part.end) is some(first) {
    prove hits[first] == part
  }
}

spec fn end_of(edits: [Edit]) -> Int { edits.last()?.end else 0 }

// The output as far as the end of the last edit.
spec fn edited_prefix(text: [u8], edits: [Edit]) -> [u8] {
  last = edits.last() else return []
  earlier = edits[..edits.size - 1]
  edited_prefix(text, earlier) + (text.slice(end_of(earlier), last.start) else []) + last.text
}

// Every byte outside the edits is kept, in order, and every byte inside one is dropped.
pub spec fn edited(text: [u8], edits: [Edit]) -> [u8] {
  edited_prefix(text, edits) + (text.slice(end_of(edits), text.size) else [])
}

pub fn apply(text: [u8], edits: [Edit]) -> List<u8> {
  require every change in edits { 0 <= change.start <= change.end <= text.size }
  require every i in 1..edits.size { edits[i - 1].end <= edits[i].start }

  claim result == edited(text, edits)

  var output = List<u8>(), copied_to = 0
  for at, change in edits {
    invariant copied_to == end_of(edits[..at]) and output == edited_prefix(text, edits[..at])

    output.extend(text[copied_to..change.start])
    output.extend(change.text)
    copied_to = change.end
  }

  output.extend(text[copied_to..])
  output
}
