// The ghost that performs beside a practice attempt. The session never hears of it.
import ./bests
import ./rules/attempt { Attempt }
import ./rules/ghost { Ghost }

pub var shown: Ghost? = none

// Until an attempt's clock starts, its ghost is that of the newest best. From then on it follows
// that clock.
pub fn accompany(attempt: Attempt) {
  if attempt.game.ticks() == 0 {
    @shown = bests.track_of(attempt.stretch).map(best => Ghost(attempt.stretch, best))
  } else if edit @shown is some(shown) {
    shown.keep_up_with(attempt.game.ticks())
  }
}

pub fn dismiss() { @shown = none }
