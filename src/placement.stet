// Finds the offsets that keep a new job clear of groups and pools, or those that leave it none.
import ./blame
import ./constraint { Constraint }
import ./layers { Layers }
import ./modular { mod }
import ./new_job { NewJob }
import ./obstacle { Obstacle, all_patterns }
import ./spans { Span }
import ./timing { Offset, Period }

pub spec fn is_safe(new: NewJob, constraints: [Constraint], offset: Offset) -> Bool {
  every constraint in constraints { new.is_safe(constraint, offset) }
}

pub type SafeOffsets {
  pub readonly new: NewJob,
  pub readonly constraints: List<Constraint>,
  // The safe offsets repeat after this long.
  pub readonly cycle: Period,
  layers: Layers,
}
  claim every offset: Offset { is_safe(@new, @constraints, offset) == @layers.allow(offset) }
  claim every offset: Offset {
    is_safe(@new, @constraints, offset) == is_safe(@new, @constraints, mod(offset, @cycle))
  }
  claim any offset: Offset { is_safe(@new, @constraints, offset) }

pub type Placement = possible(SafeOffsets) | ruled_out_by(List<Constraint>)

pub fn place(new: NewJob, constraints: [Constraint]) -> Placement {
  claim if result is :possible(offsets) {
    offsets.new == new
      and offsets.constraints == constraints
      and any offset: Offset { is_safe(new, constraints, offset) }
  }

  claim if result is :ruled_out_by(culprits) { blame.are_culprits(new, constraints, culprits) }

  obstacles = constraints.map(constraint => Obstacle.of(constraint, new))
  layers = Layers.of(all_patterns(obstacles))
  if layers.has_safe_offset() {
    return :possible(SafeOffsets { new, constraints, cycle: layers.cycle(), layers })
  }

  :ruled_out_by(blame.find_culprits(proof_only(new), proof_only(constraints), obstacles))
}

// Returns the first run of safe offsets from `from` on, or none if the cycle has no more.
pub fn SafeOffsets.next(self, from: Offset) -> Span? {
  claim every offset in from..(result?.start else @cycle) {
    not is_safe(@new, @constraints, offset)
  }

  claim if result is some(run) {
    from <= run.start < run.end <= @cycle
      and (every offset in run.start..run.end { is_safe(@new, @constraints, offset) })
      and (run.end == @cycle or not is_safe(@new, @constraints, run.end))
  }

  @layers.next_safe(from, @cycle)
}
