// What a search finds out about a group or a pool.
import big { Integer }

// A conflict is a group's collision or a pool's overload.
pub type Verdict = clear_forever | clear_until(end: Int) | conflict_at(time: Integer)

// Nothing was found before the horizon, or at all if there's none.
pub fn Verdict.clear_within(horizon: Int?) -> Verdict {
  if horizon is some(end) { :clear_until(end) } else { :clear_forever }
}
