part of spans

pub proof fn is_in_a_span_or_a_gap(spans: [Span], point: Int) {
  claim if spans.size > 0 and spans[0].start <= point < spans[spans.size - 1].end {
    is_in(spans, point)
      or any at in 0..spans.size - 1 { spans[at].end <= point < spans[at + 1].start }
  }

  if spans.size > 1 { is_in_a_span_or_a_gap(spans[..spans.size - 1], point) }
}

proof fn span_wraps_to_an_arc(span: Span, period: Period) {
  require span.start < span.end

  spec start = span.start % period
  claim every offset in 0..period {
    is_on_arc(offset, start, span.end - span.start, period)
      == any point in span.start..span.end { mod(point, period) == offset }
  } by {
    spec laps = span.start / period + if offset >= start { 0 } else { 1 }
    modular.add_multiple(offset, laps, period)
  }
}
