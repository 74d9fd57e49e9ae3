// The quickest trip so far.
import json { Json }

pub type Ticks = Int where 0 <= it <= 1_000_000_000_000
pub data BestTrip { best_ticks: Ticks? = none }
pub BestTrip is Json

pub fn BestTrip.add(edit self, ticks: Ticks) {
  claim @best_ticks == some(min(ticks, (old @best_ticks) else ticks))

  if @best_ticks is some(best) and best <= ticks { return }
  @best_ticks = ticks
}
