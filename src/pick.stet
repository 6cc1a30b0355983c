// Chooses one of the safe offsets, with as much slack as there is on both sides of it.
import ./placement { SafeOffsets }
import ./timing { Offset, Period }

const minute = 60

// Safe offsets in a row. If they reach the end of the cycle, they may carry on from 0.
data Range { first: Offset, width: Period }

fn Range.middle(self, cycle: Period) -> Offset { (@first + (@width - 1) / 2) % cycle }

fn Range.beats(self, other: Range, cycle: Period) -> Bool {
  @width > other.width or (@width == other.width and @middle(cycle) < other.middle(cycle))
}

// Returns the middle of the widest range, rounded down to a whole minute if that's safe too.
pub fn best_offset(offsets: SafeOffsets) -> Offset {
  widest = widest_range(offsets)
  if widest.width == offsets.cycle { return 0 }  // Every offset is safe.

  middle = widest.middle(offsets.cycle)
  rounded = middle - middle % minute
  if offsets.has(rounded) { rounded } else { middle }
}

// There may be very many ranges, so only the best so far is kept.
fn widest_range(offsets: SafeOffsets) -> Range {
  opening = offsets.next(0) else panic("some offset is safe")
  carried_over = if opening.start == 0 { opening.end } else { 0 }
  var best = Range { first: opening.start, width: opening.end - opening.start }, from = opening.end
  while offsets.next(from) is some(run) {
    end = if run.end == offsets.cycle { run.end + carried_over } else { run.end }
    range = Range { first: run.start, width: end - run.start }
    if range.beats(best, offsets.cycle) { best = range }
    from = run.end
  }

  best
}
