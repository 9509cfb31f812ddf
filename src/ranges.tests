import ./samples { positions }

// Positions are small, so that generated spans often overlap and touch.
type Position = Int where 0 <= it < 24
type Length = Int where 1 <= it <= 8

fn ranges_of(parts: [(Int, Int)]) -> Ranges {
  var ranges = Ranges.empty()
  for (start, end) in parts { ranges.add(Span { start, end }) }
  ranges
}

test "spans that overlap or touch are merged" {
  expect "{ranges_of([(10, 20), (0, 5), (30, 31)])}" == "0-4, 10-19, 30"
  expect "{ranges_of([(0, 5), (10, 20), (5, 10)])}" == "0-19"
  expect "{ranges_of([(2, 5), (10, 20), (30, 40), (3, 35)])}" == "2-39"
  expect "{ranges_of([(0, 20), (5, 6)])}" == "0-19"
}

test "taking ranges away leaves the exact gaps" {
  whole = ranges_of([(0, 100)])
  expect "{whole.without(ranges_of([(0, 10), (40, 60), (99, 200)]))}" == "10-39, 60-98"
  expect whole.without(whole).is_empty()
  expect whole.without(Ranges.empty()) == whole
}

test "ranges agree with a list of positions" (
  own: List<(Position, Length)>,
  cuts: List<(Position, Length)>,
) {
  var expected = List<Int>()
  for at in 0..32 {
    is_own = own.any(((start, length)) => start <= at < start + length)
    is_cut = cuts.any(((start, length)) => start <= at < start + length)
    if is_own and not is_cut { expected.push(at) }
  }

  left = ranges_of(own.map(((start, length)) => (start, start + length)))
    .without(ranges_of(cuts.map(((start, length)) => (start, start + length))))
  expect positions(left) == expected
  expect left.byte_count() == expected.size
}
