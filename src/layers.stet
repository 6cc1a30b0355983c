// Walks through the offsets that many patterns leave.
import big { Integer }
import ./modular { mod }
import ./pattern { Pattern, all_allow }
import ./spans { Span, is_in, lie_before }
import ./timing { Offset, Period }

// One pattern for each cycle, with the shortest first. A pool may bring thousands of patterns but
// only a few cycles, and a list may have millions of ranges, so each range is only looked up once
// per cycle.
pub type Layers { pub readonly layers: List<Pattern> }

pub spec fn Layers.allow(self, offset: Int) -> Bool { all_allow(@layers, offset) }

pub fn Layers.of(patterns: [Pattern]) -> Layers {
  claim every offset: Offset { result.allow(offset) == all_allow(patterns, offset) }

  cycles = Set.of(patterns.map(one => one.cycle)).keys().sorted()
  Layers { layers: cycles.map(cycle => layer_of(patterns, cycle)) }
}

// Merges the patterns that have this cycle.
fn layer_of(patterns: [Pattern], cycle: Period) -> Pattern {
  claim every offset: Offset {
    result.allows(offset) == every one in patterns {
      if one.cycle == cycle { one.allows(offset) }
    }
  }

  var ruled_out = List<Span>()
  for at, one in patterns {
    invariant lie_before(ruled_out, cycle) and every offset: Offset {
      is_in(ruled_out, mod(offset, cycle))
        == any seen in patterns[..at] { seen.cycle == cycle and not seen.allows(offset) }
    }

    if one.cycle == cycle { ruled_out.extend(one.ruled_out) }
  }

  Pattern.of(ruled_out, cycle)
}

// Returns a time after which the safe offsets repeat.
pub fn Layers.cycle(self) -> Period {
  claim every offset: Offset { @allow(offset) == @allow(mod(offset, result)) }

  common_cycle(@layers)
}

pub fn Layers.has_safe_offset(self) -> Bool {
  claim result == any offset: Offset { @allow(offset) }

  // If the short cycles leave nothing, that's best seen before they're repeated along a long one.
  for count in 1..@layers.size {
    if first_safe_offset(@layers[..count]) is none { return false }
  }

  first_safe_offset(@layers) is not none
}

// Returns the first span of safe offsets from `from` up to `end`.
pub fn Layers.next_safe(self, from: Offset, end: Offset) -> Span? {
  claim every offset in from..(result?.start else end) { not @allow(offset) }
  claim if result is some(span) {
    from <= span.start < span.end <= end
      and (every offset in span.start..span.end { @allow(offset) })
      and (span.end == end or not @allow(span.end))
  }

  start = skip_ruled_out(@layers, from, end)
  if start >= end { return none }
  Span { start, end: skip_safe(@layers, start, end) }
}

fn first_safe_offset(layers: [Pattern]) -> Offset? {
  claim if result is some(first) {
    all_allow(layers, first)
  } else {
    every offset: Offset { not all_allow(layers, offset) }
  }

  cycle = common_cycle(layers)
  first = skip_ruled_out(layers, 0, cycle)
  if first < cycle { first } else { none }
}

// Moves from `from` toward `end`, and stops at the first offset that's safe.
fn skip_ruled_out(layers: [Pattern], from: Offset, end: Offset) -> Offset {
  claim from <= result <= max(from, end)
  claim every offset in from..result { not all_allow(layers, offset) }
  claim result >= end or all_allow(layers, result)

  var at = from
  while at < end {
    var until = at
    for layer in layers {
      if layer.next_ruled_out(at, end) is some(span) and span.start == at {
        until = max(until, span.end)
      }
    }

    if until == at { break }
    at = until
  }

  at
}

// Moves from `from` toward `end`, and stops at the first offset that's ruled out.
fn skip_safe(layers: [Pattern], from: Offset, end: Offset) -> Offset {
  proved require from < end
  claim from <= result <= end
  claim every offset in from..result { all_allow(layers, offset) }
  claim result == end or not all_allow(layers, result)

  var until = end
  for layer in layers {
    if layer.next_ruled_out(from, end) is some(span) { until = min(until, span.start) }
  }

  until
}

fn common_cycle(layers: [Pattern]) -> Period {
  claim every offset: Offset {
    all_allow(layers, offset) == all_allow(layers, mod(offset, result))
  }

  var multiple = Integer.from_int(1)
  for layer in layers { multiple = modular.lcm(multiple, layer.cycle) }
  cycle = multiple.to_int() else panic("each cycle divides the new job's period")
  proof cycles_repeat(layers, cycle)
  cycle
}

proof fn cycles_repeat(layers: [Pattern], cycle: Int) {
  require cycle >= 1, every layer in layers { mod(cycle, layer.cycle) == 0 }
  claim every offset: Offset {
    all_allow(layers, offset) == all_allow(layers, mod(offset, cycle))
  } by {
    prove every layer in layers {
      mod(offset, layer.cycle) == mod(mod(offset, cycle), layer.cycle)
    } by {
      modular.add_multiple_of_multiple(
        mod(offset, cycle),
        cycle,
        modular.div(offset, cycle),
        layer.cycle,
      )
    }
  }
}
