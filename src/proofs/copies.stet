// Why a search of each layer of decodings in turn finds all that a text spells.
part of copies

spec fn has_added_decodings(before: Set<List<u8>>, after: Set<List<u8>>, text: [u8]) -> Bool {
  first = unescaped(text, :backslash)
  second = unescaped(text, :percent)
  every kept in before { after.has(kept) }
    and (first.size >= text.size or after.has(first))
    and (second.size >= text.size or after.has(second))
    and every added in after {
      before.has(added) or (added.size < text.size and (added == first or added == second))
    }
}

spec fn Finder.is_spelled_by_any(self, texts: Set<List<u8>>) -> Bool {
  any text in texts { @is_spelled_by(text) }
}

proof fn one_layer_down(finder: Finder, text: [u8], before: Set<List<u8>>, after: Set<List<u8>>) {
  require has_added_decodings(before, after, text)
  require every spelling in finder.spellings() { not text.contains(spelling) }
  claim finder.is_spelled_by_any(after)
    == (finder.is_spelled_by_any(before) or finder.is_spelled_by(text))
}
