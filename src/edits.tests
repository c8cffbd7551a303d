// Each span is a hit of another secret. Returns the start, end and secret of those that are chosen.
fn covered(spans: [(Int, Int)]) -> List<(Int, Int, Int)> {
  hits =
    List.filled_by(spans.size, i => Hit { start: spans[i].0, end: spans[i].1, secret: i, piece: 0 })
  cover(hits).map(hit => (hit.start, hit.end, hit.secret))
}

test "a secret inside a longer one isn't replaced separately" {
  expect covered([(2, 4), (0, 3), (0, 6)]) == [(0, 6, 2)]
}

test "overlapping secrets are both replaced" {
  expect covered([(2, 6), (0, 4), (9, 10)]) == [(0, 4, 1), (4, 6, 0), (9, 10, 2)]
}

test "a secret that overlaps itself is replaced as few times as possible" {
  expect covered([(0, 2), (1, 3), (2, 4)]) == [(0, 2, 0), (2, 4, 2)]
}

test "the earlier of two hits on the same bytes wins" {
  expect covered([(1, 3), (1, 3)]) == [(1, 3, 0)]
}

test "edits replace and insert" {
  edits = [Edit { start: 1, end: 1, text: "<".bytes }, Edit { start: 1, end: 3, text: "X".bytes }]
  expect apply("abcd", edits) == "a<Xd".bytes
}
