// Decides which occurrences of secrets to replace when they overlap, and applies the replacements.

// Bytes of the file that spell a secret. `piece` is the piece of the settings that holds them.
pub data Hit { start: Int, end: Int, secret: Int, piece: Int } where 0 <= start < end

pub data Edit { start: Int, end: Int, text: List<u8> }

pub spec fn is_hit(hits: [Hit], offset: Int) -> Bool {
  any hit in hits { hit.start <= offset < hit.end }
}

pub spec fn is_part_of(part: Hit, hit: Hit) -> Bool {
  part.secret == hit.secret
    and part.piece == hit.piece
    and hit.start <= part.start
    and part.end == hit.end
}

// No hit that has begun by the start of this part goes on past its end.
pub spec fn outlasts(part: Hit, hits: [Hit]) -> Bool {
  every hit in hits {
    if hit.start <= part.start { hit.end <= part.end }
  }
}

// The hit begins just where the one before it ends, so its front may have been trimmed.
pub spec fn runs_on(hits: [Hit], index: Int) -> Bool {
  0 < index < hits.size and hits[index - 1].end == hits[index].start
}

pub spec fn is_first_on_its_bytes(part: Hit, hits: [Hit]) -> Bool {
  any index, hit in hits {
    hit == part and every earlier in 0..index {
      hits[earlier].start != part.start or hits[earlier].end != part.end
    }
  }
}

// The hits are in order, and none overlaps another.
pub spec fn are_apart(hits: [Hit]) -> Bool {
  every second in 0..hits.size {
    every first in 0..second { hits[first].end <= hits[second].start }
  }
}

// Chooses as few hits as will cover all the rest, and trims the front of any that overlaps the one
// before it. Of two hits on the same bytes, the earlier in `hits` wins.
pub fn cover(hits: [Hit]) -> List<Hit> {
  // No byte of any secret is left.
  claim every offset: Int {
    if is_hit(hits, offset) { is_hit(result, offset) }
  }

  // Nothing else is replaced, and nothing is replaced twice or as the wrong secret.
  claim every part in result {
    any hit in hits { is_part_of(part, hit) }
  }

  claim are_apart(result)

  // A secret is only split between two replacements if the first began before it did.
  claim every part in result { outlasts(part, hits) }

  // A hit that doesn't run on from another is whole, and the first that was found on its bytes.
  claim every i, part in result { runs_on(result, i) or is_first_on_its_bytes(part, hits) }

  sorted = hits.sorted_by(hit => hit.start)
  var chosen = List<Hit>(), covered_to = 0, next = 0
  while next < sorted.size {
    invariant covered_to == (chosen.last()?.end else 0)
    invariant every offset: Int {
      if is_hit(sorted[..next], offset) { is_hit(chosen, offset) }
    }

    // The last chosen hit began no later than any that's left, so those have no gap behind them.
    invariant every i in next..sorted.size {
      every offset in sorted[i].start..covered_to { is_hit(chosen, offset) }
    }

    invariant every hit in sorted[..next] { hit.end <= covered_to }
    invariant every part in chosen { outlasts(part, sorted) }

    // Only a longer hit takes the place of `longest`, so a tie goes to the one that's sorted first.
    invariant every i, part in chosen { runs_on(chosen, i) or is_first_on_its_bytes(part, sorted) }

    spec first = next
    spec var longest_at = next
    start = max(covered_to, sorted[next].start)
    var longest = sorted[next]
    while next < sorted.size and sorted[next].start <= start {
      invariant every i in first..next { sorted[i].start <= start and sorted[i].end <= longest.end }
      invariant first <= longest_at <= next
        and longest_at < sorted.size
        and longest == sorted[longest_at]
        and longest.start <= start

      // It's the first of the longest.
      invariant every i in first..longest_at { sorted[i].end < longest.end }

      if sorted[next].end > longest.end {
        longest = sorted[next]
        spec longest_at = next
      }

      next += 1
    }

    if longest.end > start {
      chosen.push(Hit { ..longest, start })
      covered_to = longest.end
    }
  }

  prove every part in chosen {
    if is_first_on_its_bytes(part, sorted) { is_first_on_its_bytes(part, hits) }
  } by {
    sorting_keeps_the_first(part, hits, sorted)
  }

  chosen
}

proof fn sorting_keeps_the_first(part: Hit, hits: [Hit], sorted: [Hit]) {
  require keeps_ties(sorted, hits, (a, b) => a.start < b.start)
  require is_first_on_its_bytes(part, sorted)
  claim is_first_on_its_bytes(part, hits)
}

spec fn end_of(edits: [Edit]) -> Int { edits.last()?.end else 0 }

// The output as far as the end of the last edit.
spec fn edited_prefix(text: [u8], edits: [Edit]) -> [u8] {
  last = edits.last() else return []
  earlier = edits[..edits.size - 1]
  edited_prefix(text, earlier) + (text.slice(end_of(earlier), last.start) else []) + last.text
}

// Every byte outside the edits is kept, in order, and every byte inside one is dropped.
pub spec fn edited(text: [u8], edits: [Edit]) -> [u8] {
  edited_prefix(text, edits) + (text.slice(end_of(edits), text.size) else [])
}

pub fn apply(text: [u8], edits: [Edit]) -> List<u8> {
  require every change in edits { 0 <= change.start <= change.end <= text.size }
  require every i in 1..edits.size { edits[i - 1].end <= edits[i].start }

  claim result == edited(text, edits)

  var output = List<u8>(), copied_to = 0
  for at, change in edits {
    invariant copied_to == end_of(edits[..at]) and output == edited_prefix(text, edits[..at])

    output.extend(text[copied_to..change.start])
    output.extend(change.text)
    copied_to = change.end
  }

  output.extend(text[copied_to..])
  output
}

// The output in front of one edit's text.
pub spec fn in_front(text: [u8], edits: [Edit], index: Int) -> [u8] {
  change = edits.get(index) else return []
  edited_prefix(text, edits[..index]) + (text.slice(end_of(edits[..index]), change.start) else [])
}

pub spec fn line_after(text: [u8]) -> Int { 1 + text.count(byte => byte == '\n') }

// Returns the line of the output where each edit's text begins.
pub fn lines_of(text: [u8], edits: [Edit]) -> List<Int> {
  claim result.size == edits.size
  claim every index, line in result { line == line_after(in_front(text, edits, index)) }

  var lines = List<Int>(), line = 1, counted_to = 0
  for at, change in edits {
    invariant lines.size == at and counted_to == end_of(edits[..at])
    invariant line == line_after(edited_prefix(text, edits[..at]))

    line += text[counted_to..change.start].count(byte => byte == '\n')
    lines.push(line)
    line += change.text.count(byte => byte == '\n')
    counted_to = change.end
  }

  lines
}

// Returns the index of the edit that replaces the byte at this offset.
pub fn index_at(edits: [Edit], offset: Int) -> Int {
  claim result == count_before(edits, offset)

  edits.partition_point(change => change.end <= offset)
}

pub spec fn count_before(edits: [Edit], offset: Int) -> Int {
  edits.partition_point(change => change.end <= offset)
}

pub spec fn are_in_order(edits: [Edit]) -> Bool {
  every change in edits { change.start <= change.end }
    and every i in 1..edits.size { edits[i - 1].end <= edits[i].start }
}

// The edit for just these bytes is the one that `index_at` finds, and the output has its text
// where `in_front` says.
pub spec fn is_written(output: [u8], text: [u8], edits: [Edit], hit: Hit, new: [u8]) -> Bool {
  index = count_before(edits, hit.start)
  edits.get(index) is some(change)
    and change.start == hit.start
    and change.end == hit.end
    and (in_front(text, edits, index) + new).is_prefix_of(output)
}

pub proof fn writes_each(text: [u8], edits: [Edit], hit: Hit, new: [u8]) {
  require are_in_order(edits)
  require any change in edits {
    change.start == hit.start and change.end == hit.end and change.text == new
  }

  claim is_written(edited(text, edits), text, edits, hit, new)

  if edits.find_where(
    change => change.start == hit.start and change.end == hit.end and change.text == new
  ) is some(index) {
    prove every other in 0..index { edits[other].end <= edits[index].start } by {
      ends_before(edits, other, index)
    }

    // The output as far as this edit's text isn't changed by the edits after it.
    prove edited_prefix(text, edits[..index + 1]) == in_front(text, edits, index) + new
    only_grows(text, edits, index + 1)
  }
}

proof fn ends_before(edits: [Edit], first: Int, second: Int) {
  require are_in_order(edits) and 0 <= first < second < edits.size
  claim edits[first].end <= edits[second].start
  decreases second

  if first + 1 < second { ends_before(edits, first, second - 1) }
}

proof fn only_grows(text: [u8], edits: [Edit], count: Int) {
  require 0 <= count <= edits.size
  claim edited_prefix(text, edits[..count]).is_prefix_of(edited_prefix(text, edits))
  decreases edits.size

  if count < edits.size { only_grows(text, edits[..edits.size - 1], count) }
}
