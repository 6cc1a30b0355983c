// Chooses one of the safe offsets, with as much slack as there is on both sides of it.
import ./modular { mod }
import ./pattern { NewJob }
import ./placement { SafeOffsets, is_safe }
import ./schedule { Limit }
import ./timing { Offset, Period }

// The offsets from `first` to `last`, where `last` may lie in the next cycle.
spec data Span { first: Int, last: Int }

spec fn Span.is_safe(self, new: NewJob, limits: [Limit], cycle: Period) -> Bool {
  0 <= @first < cycle and @first <= @last < @first + cycle and every offset in 0..cycle {
    if @first <= offset <= @last or offset + cycle <= @last { is_safe(new, limits, offset) }
  }
}

spec fn Span.halfway(self, cycle: Period) -> Int {
  halfway = (@first + @last) / 2
  if halfway >= cycle { halfway - cycle } else { halfway }
}

// The middle's whole minute, if that's in the span and no further from the middle than from
// `first`.
spec fn Span.rounded_middle(self, cycle: Period) -> Int {
  middle = @halfway(cycle)
  rounded = middle / 60 * 60
  from_first = if middle < @first { rounded + cycle - @first } else { rounded - @first }
  if from_first >= 0 and middle - rounded <= from_first { rounded } else { middle }
}

spec fn Span.is_as_good_as(self, other: Span, cycle: Period) -> Bool {
  @last - @first > other.last - other.first
    or (@last - @first == other.last - other.first and @halfway(cycle) <= other.halfway(cycle))
}

spec fn Span.is_best(self, new: NewJob, limits: [Limit], cycle: Period) -> Bool {
  @is_safe(new, limits, cycle) and every other: Span {
    if other.is_safe(new, limits, cycle) { @is_as_good_as(other, cycle) }
  }
}

// The offset is in the span, with at least half as much of it on each side as its middle has.
spec fn Span.leaves_slack(self, offset: Offset, cycle: Period) -> Bool {
  middle = (@first + @last) / 2
  at = if offset < @first { offset + cycle } else { offset }
  offset < cycle and 2 * (at - @first) >= middle - @first and 2 * (@last - at) >= @last - middle
}

spec fn repeat_after(new: NewJob, limits: [Limit], cycle: Period) -> Bool {
  every offset: Offset {
    is_safe(new, limits, offset) == is_safe(new, limits, mod(offset, cycle))
  }
}

// However it was rounded, the offset lets the new job start a little early or late.
pub spec fn has_slack(new: NewJob, limits: [Limit], picked: Offset) -> Bool {
  opaque

  (every offset: Offset { is_safe(new, limits, offset) }) or any cycle: Period {
    repeat_after(new, limits, cycle) and any best: Span {
      best.is_best(new, limits, cycle) and best.leaves_slack(picked, cycle)
    }
  }
}

// This is the offset to suggest. Any cycle after which the safe offsets repeat gives the same one.
pub spec fn is_pick(new: NewJob, limits: [Limit], picked: Offset) -> Bool {
  opaque

  if every offset: Offset { is_safe(new, limits, offset) } { return picked == 0 }
  any cycle: Period {
    repeat_after(new, limits, cycle) and any best: Span {
      best.is_best(new, limits, cycle) and picked == best.rounded_middle(cycle)
    }
  }
}

const minute = 60

// Safe offsets in a row. If they reach the end of the cycle, they may carry on from 0.
data Range { first: Offset, width: Period }

spec fn Range.span(self) -> Span { Span { first: @first, last: @first + @width - 1 } }

// How far the middle is from the first offset.
fn Range.slack(self) -> Int { (@width - 1) / 2 }

fn Range.middle(self, cycle: Period) -> Offset {
  claim if @first < cycle and @width <= cycle { result == @span().halfway(cycle) }

  (@first + @slack()) % cycle
}

fn Range.beats(self, other: Range, cycle: Period) -> Bool {
  @width > other.width or (@width == other.width and @middle(cycle) < other.middle(cycle))
}

// Returns the middle of the widest range, rounded down to a whole minute if that keeps at least
// half of its slack.
pub fn best_offset(offsets: SafeOffsets) -> Offset {
  claim is_pick(offsets.new, offsets.limits, result)
  claim is_safe(offsets.new, offsets.limits, result)
  claim has_slack(offsets.new, offsets.limits, result)

  widest = widest_range(offsets)
  if widest.width == offsets.cycle { return 0 }  // Every offset is safe.

  middle = widest.middle(offsets.cycle)
  past_minute = middle % minute
  if 2 * past_minute <= widest.slack() { middle - past_minute } else { middle }
}

// There may be very many ranges, so only the best so far is kept.
fn widest_range(offsets: SafeOffsets) -> Range {
  claim result.span().is_safe(offsets.new, offsets.limits, offsets.cycle)
  claim (result.width == offsets.cycle)
    == every offset: Offset { is_safe(offsets.new, offsets.limits, offset) }
  claim if result.width < offsets.cycle {
    result.span().is_best(offsets.new, offsets.limits, offsets.cycle)
  }

  opening = offsets.next(0) else panic("some offset is safe")
  carried_over = if opening.start == 0 { opening.end } else { 0 }
  var best = Range { first: opening.start, width: opening.end - opening.start }, from = opening.end
  while offsets.next(from) is some(run) {
    invariant opening.end <= from <= offsets.cycle
    invariant from == offsets.cycle or not is_safe(offsets.new, offsets.limits, from)
    invariant best.span().is_safe(offsets.new, offsets.limits, offsets.cycle)
    invariant (best.width == offsets.cycle) == (carried_over == offsets.cycle)

    // No range that starts before `from` is better.
    invariant every other: Span {
      if best.width < offsets.cycle
          and other.first < from
          and other.is_safe(offsets.new, offsets.limits, offsets.cycle) {
        best.span().is_as_good_as(other, offsets.cycle)
      }
    }

    end = if run.end == offsets.cycle { run.end + carried_over } else { run.end }
    range = Range { first: run.start, width: end - run.start }
    if range.beats(best, offsets.cycle) { best = range }
    from = run.end
  }

  best
}
