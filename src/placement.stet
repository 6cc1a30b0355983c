// Finds the offsets that keep a new job clear of groups and pools, or those that leave it none.
import ./blame
import ./folding
import ./layers { Layer, all_leave, cycles_repeat, merge }
import ./modular { mod }
import ./new_job { NewJob }
import ./obstacle { Obstacle, all_patterns }
import ./pattern { Pattern, Stretch, all_allow }
import ./schedule { Limit }
import ./timing { Offset, Period, Timing }

pub spec fn is_safe(new: NewJob, limits: [Limit], offset: Offset) -> Bool {
  every limit in limits { new.is_safe(limit, offset) }
}

pub type SafeOffsets {
  pub readonly new: NewJob,
  pub readonly limits: List<Limit>,
  // The safe offsets repeat after this long.
  pub readonly cycle: Period,
  layers: List<Layer>,
}
  claim every offset: Offset { is_safe(@new, @limits, offset) == all_leave(@layers, offset) }
  claim every offset: Offset {
    is_safe(@new, @limits, offset) == is_safe(@new, @limits, mod(offset, @cycle))
  }
  claim any offset: Offset { is_safe(@new, @limits, offset) }

pub type Placement = possible(SafeOffsets) | ruled_out_by(List<Limit>)

pub fn place(new: NewJob, limits: [Limit]) -> Placement {
  claim if result is :possible(offsets) {
    offsets.new == new
      and offsets.limits == limits
      and any offset: Offset { is_safe(new, limits, offset) }
  }

  claim if result is :ruled_out_by(culprits) { blame.are_culprits(new, limits, culprits) }

  obstacles = limits.map(limit => Obstacle.of(limit, new))
  layers = merge(all_patterns(obstacles))
  if leave_an_offset(layers) {
    return :possible(SafeOffsets { new, limits, cycle: common_cycle(layers), layers })
  }

  :ruled_out_by(blame.find_culprits(proof_only(new), proof_only(limits), obstacles))
}

// Returns the first run of safe offsets from `from` on, or none if the cycle has no more.
pub fn SafeOffsets.next(self, from: Offset) -> Stretch? {
  claim every offset in from..(result?.start else @cycle) { not is_safe(@new, @limits, offset) }
  claim if result is some(run) {
    from <= run.start < run.end <= @cycle
      and (every offset in run.start..run.end { is_safe(@new, @limits, offset) })
      and (run.end == @cycle or not is_safe(@new, @limits, run.end))
  }

  start = skip(@layers, from, @cycle, over_safe: false)
  if start >= @cycle { return none }
  Stretch { start, end: skip(@layers, start, @cycle, over_safe: true), is_safe: true }
}

// Moves from `from` toward `end` over safe offsets, or else over those that are ruled out.
fn skip(layers: [Layer], from: Offset, end: Offset, over_safe: Bool) -> Offset {
  claim from <= result <= max(from, end)
  claim every offset in from..result { all_leave(layers, offset) == over_safe }
  claim result >= end or all_leave(layers, result) != over_safe

  var at = from
  while at < end {
    stretch = stretch_at(layers, at, end)
    if stretch.is_safe != over_safe { break }
    at = stretch.end
  }

  at
}

fn stretch_at(layers: [Layer], start: Offset, end: Offset) -> Stretch {
  proved require start < end
  claim start < result.end <= end
  claim every offset in start..result.end { all_leave(layers, offset) == result.is_safe }

  var safe_until = end, ruled_out_until = start
  for layer in layers {
    stretch = layer.stretch_at(start, end)
    if stretch.is_safe {
      safe_until = min(safe_until, stretch.end)
    } else {
      ruled_out_until = max(ruled_out_until, stretch.end)
    }
  }

  if ruled_out_until > start {
    return Stretch { start, end: ruled_out_until, is_safe: false }
  }

  Stretch { start, end: safe_until, is_safe: true }
}

fn common_cycle(layers: [Layer]) -> Period {
  claim every offset: Offset {
    all_leave(layers, offset) == all_leave(layers, mod(offset, result))
  }

  cycles = layers.map(layer => Timing { period: layer.cycle, offset: 0, duration: 1 })
  cycle =
    folding.common_cycle(cycles, 1).to_int() else panic("each cycle divides the new job's period")
  proof cycles_repeat(layers, cycle)
  cycle
}

fn leave_no_offset(layers: [Layer]) -> Bool {
  claim result == every offset: Offset { not all_leave(layers, offset) }

  cycle = common_cycle(layers)
  skip(layers, 0, cycle, over_safe: false) == cycle
}

fn leave_an_offset(layers: [Layer]) -> Bool {
  claim result == any offset: Offset { all_leave(layers, offset) }

  // If the short cycles leave nothing, that's best seen before they're repeated along a long one.
  for count in 1..layers.size {
    if leave_no_offset(layers[..count]) { return false }
  }

  not leave_no_offset(layers)
}

pub fn has_safe_offset(patterns: [Pattern]) -> Bool {
  claim result == any offset: Offset { all_allow(patterns, offset) }

  leave_an_offset(merge(patterns))
}
