// Going into practice and out of it, and keeping the result of an attempt.
import ./bests
import ./menus
import ./play
import ./rules/attempt { Attempt }
import ./rules/factory { Stretch }
import ./scene { Scene }

// Whether the latest attempt to reach its line became its stretch's best.
pub var is_new_best = false

var trip_scene: Scene? = none

pub fn choose(stretch: Stretch) {
  if not play.is_practicing { @trip_scene = scene.shown }
  play.begin_attempt(stretch)
  menus.close_list()
}

pub fn keep_result(attempt: Attempt) { @is_new_best = bests.add_attempt(attempt) }

pub fn leave() {
  if @trip_scene.take() is some(kept) { play.return_to_trip(kept) }
}
