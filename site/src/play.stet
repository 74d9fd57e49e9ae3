// The game that's being played, and the keys that are held on it.
import ./ghost
import ./rules/controls { Controls }
import ./rules/events { Events }
import ./rules/factory { Stretch }
import ./rules/finger { Finger, Fingers }
import ./rules/session { Session }
import ./scene { Scene }

pub var session = Session()
var controls = Controls()

pub live current = @session.game()
pub live is_practicing = @session.attempt is not none

// The fingers that are down are those that the player holds, except during a replay.
pub live held = @controls.fingers()
pub live down = scene.replay?.down() else @held

pub fn set_key(code: Str, is_down: Bool) { @controls.set_key(code, is_down) }
pub fn touch(pointer: Int, finger: Finger) { @controls.touch(pointer, finger) }
pub fn lift(pointer: Int) { @controls.lift(pointer) }
pub fn interrupt(pointer: Int) { @session.interrupt(edit @controls, pointer) }

// The player hasn't chosen to drop a bolt, so the game waits for them to pinch it again.
pub fn let_go_of_keys() {
  @controls = Controls()
  @session.wait_for_pinch()
}

pub fn advance(fingers: Fingers) -> Events { @session.advance(fingers) }

pub fn go_back_to(stretch: Stretch) {
  @session.go_back_to(stretch)
  if @is_practicing { show(Scene(@current)) }
}

pub fn retry() {
  if not @session.can_retry() { return }
  go_back_to(@current.stretch())
  scene.set_paused(false)
}

pub fn start_over() {
  @session.start_over()
  show(Scene(@current))
}

pub fn begin_attempt(stretch: Stretch) {
  @session.practice(stretch)
  show(Scene(@current))
}

pub fn return_to_trip(trip_scene: Scene) {
  @session.leave_practice()
  show(trip_scene)

  // A finger that's still drumming mustn't begin the trip.
  @controls = Controls()
}

fn show(next: Scene) {
  scene.show(next, @current)
  if @session.attempt is some(attempt) { ghost.accompany(attempt) } else { ghost.dismiss() }
}
