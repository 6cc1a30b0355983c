// Chooses one of the safe offsets, with as much slack as there is on both sides of it.
import ./constraint { Constraint }
import ./modular { mod }
import ./new_job { NewJob }
import ./placement { SafeOffsets, is_safe }
import ./spans { Span }
import ./timing { Offset, Period }

part specs/pick

const minute = 60

// Returns the middle of the widest range, rounded down to a whole minute if that keeps at least
// half of its slack.
pub fn best_offset(offsets: SafeOffsets) -> Offset {
  claim is_pick(offsets.new, offsets.constraints, result)
  claim is_safe(offsets.new, offsets.constraints, result)
  claim has_slack(offsets.new, offsets.constraints, result)

  widest = widest_span(offsets)
  if widest.width() == offsets.cycle { return 0 }  // Every offset is safe.

  middle = middle_of(widest, offsets.cycle)
  past_minute = middle % minute
  if 2 * past_minute <= slack_of(widest) { middle - past_minute } else { middle }
}

// A span that reaches the end of the cycle carries on into the next one. There may be very many
// spans, so only the best so far is kept.
fn widest_span(offsets: SafeOffsets) -> Span {
  claim as_range(result).is_safe(offsets.new, offsets.constraints, offsets.cycle)
  claim (result.width() == offsets.cycle)
    == every offset: Offset { is_safe(offsets.new, offsets.constraints, offset) }
  claim if result.width() < offsets.cycle {
    as_range(result).is_best(offsets.new, offsets.constraints, offsets.cycle)
  }

  opening = offsets.next(0) else panic("some offset is safe")
  carried_over = if opening.start == 0 { opening.end } else { 0 }
  var best = opening, from = opening.end
  while offsets.next(from) is some(run) {
    invariant opening.end <= from <= offsets.cycle
    invariant from == offsets.cycle or not is_safe(offsets.new, offsets.constraints, from)
    invariant as_range(best).is_safe(offsets.new, offsets.constraints, offsets.cycle)
    invariant (best.width() == offsets.cycle) == (carried_over == offsets.cycle)

    // No range that starts before `from` is better.
    invariant every other: Range {
      if best.width() < offsets.cycle
          and other.first < from
          and other.is_safe(offsets.new, offsets.constraints, offsets.cycle) {
        as_range(best).is_as_good_as(other, offsets.cycle)
      }
    }

    end = if run.end == offsets.cycle { run.end + carried_over } else { run.end }
    span = Span { start: run.start, end }
    if beats(span, best, offsets.cycle) { best = span }
    from = run.end
  }

  best
}

fn beats(span: Span, other: Span, cycle: Period) -> Bool {
  span.width() > other.width()
    or (span.width() == other.width() and middle_of(span, cycle) < middle_of(other, cycle))
}

fn middle_of(span: Span, cycle: Period) -> Offset {
  claim if span.start < cycle and 1 <= span.width() <= cycle {
    result == as_range(span).halfway(cycle)
  }

  (span.start + slack_of(span)) % cycle
}

// How far the middle is from the first offset.
fn slack_of(span: Span) -> Int { (span.width() - 1) / 2 }
