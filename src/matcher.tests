fn spell(letters: [Bool]) -> List<u8> {
  letters.map(is_a => if is_a { u8('a') } else { 'b' })
}

test "finds the longest needle that ends at each offset" (
  words: List<List<Bool>>,
  letters: List<Bool>,
) {
  needles =
    Set.of(words.filter(word => word.size > 0).map(word => spell(word.first_items(5)))).keys()
  text = spell(letters)
  var expected = List<Match>()
  for end in 1..=text.size {
    for start in 0..end {
      if needles.find_where(word => word == text[start..end]) is some(needle) {
        expected.push(Match { start, end, needle })
        break
      }
    }
  }

  expect Matcher.new(needles).find_all(text) == expected
}
