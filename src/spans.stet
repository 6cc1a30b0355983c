// Runs of consecutive offsets or seconds, and lists of them.
import ./modular { max_modulus, mod }
import ./timing { Offset, Period }

part proofs/spans

// A span of offsets may carry on into the next cycle.
pub type End = Int where 0 <= it <= 2 * max_modulus

// The numbers from `start` up to `end`, which is left out.
pub data Span { start: Offset, end: End }

pub fn Span.width(self) -> Int { @end - @start }

pub spec fn is_in(spans: [Span], point: Int) -> Bool {
  any span in spans { span.start <= point < span.end }
}

pub spec fn lie_before(spans: [Span], end: Int) -> Bool {
  every span in spans { span.start < span.end <= end }
}

// Each span starts after the earlier ones end, with a gap between.
pub spec fn are_in_order(spans: [Span]) -> Bool {
  every at, span in spans {
    every earlier in 0..at { spans[earlier].end < span.start }
  }
}

pub fn add_span(edit spans: List<Span>, next: Span) {
  claim every point: Offset {
    is_in(spans, point) == (is_in(old spans, point) or next.start <= point < next.end)
  }

  claim every end: Offset {
    if lie_before(old spans, end) and next.start < next.end <= end { lie_before(spans, end) }
  }

  if edit spans.last() is some(last) and last.start <= next.start <= last.end {
    last.end = max(last.end, next.end)
  } else {
    spans.push(next)
  }
}

pub spec fn is_on_arc(offset: Int, start: Int, width: Int, period: Int) -> Bool {
  if offset >= start { offset < start + width } else { offset + period < start + width }
}

// Adds `width` offsets from `start` on, and goes back to 0 at the end of the period.
pub fn add_arc(edit offsets: List<Span>, start: Offset, width: Int, period: Period) {
  proved require lie_before(offsets, period), start < period, width >= 1
  claim lie_before(offsets, period) and every offset in 0..period {
    is_in(offsets, offset)
      == (is_in(old offsets, offset) or is_on_arc(offset, start, width, period))
  }

  end = start + min(width, period)
  add_span(edit offsets, Span { start, end: min(end, period) })
  if end > period { add_span(edit offsets, Span { start: 0, end: end - period }) }
}

// Returns the same numbers in order, in as few spans as can be.
pub fn merged(spans: [Span]) -> List<Span> {
  claim every point: Offset { is_in(result, point) == is_in(spans, point) }
  claim every end: Offset {
    if lie_before(spans, end) { lie_before(result, end) and are_in_order(result) }
  }

  sorted = spans.sorted_by(span => span.start)
  var fewer = List<Span>()
  for at, span in sorted {
    invariant every point: Offset { is_in(fewer, point) == is_in(sorted[..at], point) }
    invariant if every given in sorted { given.start < given.end } {
      are_in_order(fewer) and every kept in fewer {
        kept.start < kept.end and every later in sorted[at..] { kept.start <= later.start }
      }
    }

    add_span(edit fewer, span)
  }

  fewer
}

// One of the spans has a number that leaves this remainder.
pub spec fn wraps_to(spans: [Span], period: Int, remainder: Int) -> Bool {
  any span in spans {
    any point in span.start..span.end { mod(point, period) == remainder }
  }
}

// Returns the remainders that the spans' numbers leave.
pub fn wrapped(spans: [Span], period: Period) -> List<Span> {
  proved require every span in spans { span.start < span.end }
  claim lie_before(result, period) and are_in_order(result)
  claim every offset in 0..period { is_in(result, offset) == wraps_to(spans, period, offset) }

  var arcs = List<Span>()
  for span in spans {
    proof span_wraps_to_an_arc(span, period)
    add_arc(edit arcs, span.start % period, span.width(), period)
  }

  merged(arcs)
}
