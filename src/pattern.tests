pub fn is_allowed(found: Pattern, offset: Int) -> Bool {
  not found.ruled_out.any(span => span.start <= offset % found.cycle < span.end)
}

fn span(start: Int, end: Int) -> Span { Span { start, end } }

test "a pattern that rules out nothing or everything repeats each second" {
  expect Pattern.of([], 60).cycle == 1
  expect Pattern.of([span(20, 60), span(0, 20)], 60).cycle == 1
  expect Pattern.of([span(21, 60), span(0, 20)], 60).cycle == 60
}

test "the next span that's ruled out may be in the next cycle, and is cut off at both ends" {
  found = Pattern.of([span(10, 20), span(30, 40)], 60)
  expect found.next_ruled_out(135, 138) == span(135, 138)
  expect found.next_ruled_out(140, 999) == span(150, 160)
  expect found.next_ruled_out(160, 999) == span(190, 200)
  expect found.next_ruled_out(160, 190) is none
}

test "everything is ruled out in one span, however far that goes" {
  expect Pattern.of([span(0, 60)], 60).next_ruled_out(5, modular.max_modulus)
    == span(5, modular.max_modulus)
}
