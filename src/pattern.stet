// A set of offsets that are ruled out, which repeats.
import ./modular { mod }
import ./spans { Span, are_in_order, is_in, lie_before }
import ./timing { Offset, Period }

pub type Pattern { pub readonly cycle: Period, pub readonly ruled_out: List<Span> }
  claim lie_before(@ruled_out, @cycle), are_in_order(@ruled_out)

pub spec fn Pattern.allows(self, offset: Int) -> Bool {
  opaque
  not is_in(@ruled_out, mod(offset, @cycle))
}

pub spec fn all_allow(patterns: [Pattern], offset: Int) -> Bool {
  every one in patterns { one.allows(offset) }
}

// The spans may come in any order, and may overlap. If they rule out nothing or everything, the
// pattern's cycle is 1.
pub fn Pattern.of(ruled_out: [Span], cycle: Period) -> Pattern {
  proved require lie_before(ruled_out, cycle)
  claim every offset: Offset {
    result.allows(offset) != is_in(ruled_out, mod(offset, cycle))
  }

  fewer = spans.merged(ruled_out)
  if fewer.is_empty() { return Pattern { cycle: 1, ruled_out: [] } }
  if fewer == [Span { start: 0, end: cycle }] {
    return Pattern { cycle: 1, ruled_out: [Span { start: 0, end: 1 }] }
  }

  Pattern { cycle, ruled_out: fewer }
}

// Returns the first span from `start` up to `end` that's ruled out, in whichever cycle that is.
pub fn Pattern.next_ruled_out(self, start: Offset, end: Offset) -> Span? {
  proved require start < end
  claim every offset in start..(result?.start else end) { @allows(offset) }
  claim if result is some(span) {
    start <= span.start < span.end <= end
      and every offset in span.start..span.end { not @allows(offset) }
  }

  if @ruled_out.is_empty() { return none }
  if @cycle == 1 { return Span { start, end } }

  phase = start % @cycle
  at = @ruled_out.partition_point(span => span.end <= phase)
  (found, cycle_start) = if at < @ruled_out.size {
    (@ruled_out[at], start - phase)
  } else {
    (@ruled_out[0], start - phase + @cycle)
  }

  if cycle_start + found.start >= end { return none }
  Span { start: max(cycle_start + found.start, start), end: min(cycle_start + found.end, end) }
}
