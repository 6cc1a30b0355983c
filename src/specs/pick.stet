part of pick

// A range as a reader sees it, from `first` to `last`, where `last` may lie in the next cycle. Only
// claims use this, so that they share no arithmetic with the code.
spec data Range { first: Int, last: Int }

spec fn as_range(span: Span) -> Range { Range { first: span.start, last: span.end - 1 } }

spec fn Range.is_safe(self, new: NewJob, constraints: [Constraint], cycle: Period) -> Bool {
  0 <= @first < cycle and @first <= @last < @first + cycle and every offset in 0..cycle {
    if @first <= offset <= @last or offset + cycle <= @last { is_safe(new, constraints, offset) }
  }
}

spec fn Range.halfway(self, cycle: Period) -> Int {
  halfway = (@first + @last) / 2
  if halfway >= cycle { halfway - cycle } else { halfway }
}

// The middle's whole minute, if that's in the range and no further from the middle than from
// `first`.
spec fn Range.rounded_middle(self, cycle: Period) -> Int {
  middle = @halfway(cycle)
  rounded = middle / 60 * 60
  from_first = if middle < @first { rounded + cycle - @first } else { rounded - @first }
  if from_first >= 0 and middle - rounded <= from_first { rounded } else { middle }
}

spec fn Range.is_as_good_as(self, other: Range, cycle: Period) -> Bool {
  @last - @first > other.last - other.first
    or (@last - @first == other.last - other.first and @halfway(cycle) <= other.halfway(cycle))
}

spec fn Range.is_best(self, new: NewJob, constraints: [Constraint], cycle: Period) -> Bool {
  @is_safe(new, constraints, cycle) and every other: Range {
    if other.is_safe(new, constraints, cycle) { @is_as_good_as(other, cycle) }
  }
}

// The offset is in the range, with at least half as much of it on each side as its middle has.
spec fn Range.leaves_slack(self, offset: Offset, cycle: Period) -> Bool {
  middle = (@first + @last) / 2
  at = if offset < @first { offset + cycle } else { offset }
  offset < cycle and 2 * (at - @first) >= middle - @first and 2 * (@last - at) >= @last - middle
}

spec fn repeat_after(new: NewJob, constraints: [Constraint], cycle: Period) -> Bool {
  every offset: Offset {
    is_safe(new, constraints, offset) == is_safe(new, constraints, mod(offset, cycle))
  }
}

// However it was rounded, the offset lets the new job start a little early or late.
pub spec fn has_slack(new: NewJob, constraints: [Constraint], picked: Offset) -> Bool {
  opaque

  (every offset: Offset { is_safe(new, constraints, offset) }) or any cycle: Period {
    repeat_after(new, constraints, cycle) and any best: Range {
      best.is_best(new, constraints, cycle) and best.leaves_slack(picked, cycle)
    }
  }
}

// This is the offset to suggest. Any cycle after which the safe offsets repeat gives the same one.
pub spec fn is_pick(new: NewJob, constraints: [Constraint], picked: Offset) -> Bool {
  opaque

  if every offset: Offset { is_safe(new, constraints, offset) } { return picked == 0 }
  any cycle: Period {
    repeat_after(new, constraints, cycle) and any best: Range {
      best.is_best(new, constraints, cycle) and picked == best.rounded_middle(cycle)
    }
  }
}
