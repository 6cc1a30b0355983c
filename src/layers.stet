// Merges patterns that have the same cycle. A pool may bring thousands of patterns but only a few
// cycles, and a list may have millions of ranges, so each range is only looked up once per cycle.
import ./modular { mod }
import ./pattern { Pattern, Stretch, all_allow, follow_on }
import ./pool_survey { stretches_around }
import ./spans { Span, is_in, lie_before }
import ./timing { Offset, Period }

// The stretches cover one cycle, and then repeat.
pub type Layer { pub readonly cycle: Period, stretches: List<Stretch> }
  claim follow_on(@stretches, @cycle)

pub spec fn Layer.leaves(self, offset: Int) -> Bool {
  opaque
  every stretch in @stretches {
    if stretch.start <= mod(offset, @cycle) < stretch.end { stretch.is_safe }
  }
}

pub spec fn all_leave(layers: [Layer], offset: Int) -> Bool {
  every layer in layers { layer.leaves(offset) }
}

// Returns a layer for each of the patterns' cycles, with the shortest first.
pub fn merge(patterns: [Pattern]) -> List<Layer> {
  claim every offset: Offset { all_leave(result, offset) == all_allow(patterns, offset) }

  cycles = Set.of(patterns.map(one => one.cycle)).keys().sorted()
  cycles.map(cycle => Layer.of(patterns, cycle))
}

fn Layer.of(patterns: [Pattern], cycle: Period) -> Layer {
  claim every offset: Offset {
    result.leaves(offset) == every one in patterns {
      if one.cycle == cycle { not one.new.breaks(one.limit, offset) }
    }
  } by {
    pattern.some_stretch_has(result.stretches, cycle, mod(offset, cycle))
  }

  var ruled_out = List<Span>()
  for at, one in patterns {
    invariant lie_before(ruled_out, cycle) and every offset: Offset {
      is_in(ruled_out, mod(offset, cycle)) == any seen in patterns[..at] {
        seen.cycle == cycle and seen.new.breaks(seen.limit, offset)
      }
    }

    if one.cycle == cycle { ruled_out.append(one.ruled_out()) }
  }

  Layer { cycle, stretches: stretches_around(ruled_out, cycle) }
}

// Returns the stretch that begins at `start`, cut off at `end`.
pub fn Layer.stretch_at(self, start: Offset, end: Offset) -> Stretch {
  proved require start < end
  claim result.start == start and start < result.end <= end
  claim every offset in start..result.end { @leaves(offset) == result.is_safe }

  phase = start % @cycle
  found = @stretches[@stretches.partition_point(stretch => stretch.end <= phase)]
  until = if @stretches.size == 1 { end } else { min(start + found.end - phase, end) }
  Stretch { start, end: until, is_safe: found.is_safe }
}

pub proof fn cycles_repeat(layers: [Layer], cycle: Int) {
  require cycle >= 1, every layer in layers { mod(cycle, layer.cycle) == 0 }
  claim every offset: Offset {
    all_leave(layers, offset) == all_leave(layers, mod(offset, cycle))
  } by {
    prove every layer in layers {
      mod(offset, layer.cycle) == mod(mod(offset, cycle), layer.cycle)
    } by {
      modular.add_multiple_of_multiple(
        mod(offset, cycle),
        cycle,
        modular.div(offset, cycle),
        layer.cycle,
      )
    }
  }
}
