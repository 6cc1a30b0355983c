type SmallNumber = Int where 0 <= it <= 12

fn span(start: Int, end: Int) -> Span { Span { start, end } }

test "spans that overlap or touch are merged" {
  expect merged([span(9, 10), span(3, 5), span(0, 3), span(1, 2)]) == [span(0, 5), span(9, 10)]
}

test "merged spans have the same numbers, with gaps between" (sizes: [(SmallNumber, SmallNumber)]) {
  given = sizes.map(((start, extra)) => span(3 * start, 3 * start + extra + 1))
  fewer = merged(given)
  for at in 1..fewer.size { expect fewer[at - 1].end < fewer[at].start }
  for point in 0..50 {
    expect fewer.any(one => one.start <= point < one.end)
      == given.any(one => one.start <= point < one.end)
  }
}

test "an arc goes back to 0 at the end of the period, and at most once round" {
  var offsets = List<Span>()
  add_arc(edit offsets, 50, 15, 60)
  expect offsets == [span(50, 60), span(0, 5)]
  add_arc(edit offsets, 20, 500, 60)
  expect merged(offsets) == [span(0, 60)]
}

test "wrapped spans are merged where they meet" {
  expect wrapped([span(55, 62), span(122, 125), span(200, 201)], 60)
    == [span(0, 5), span(20, 21), span(55, 60)]
}
