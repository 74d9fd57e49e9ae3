// The game that's being played, and the loop that runs it.
import ./rules/controls { Controls }
import ./rules/finger { Finger, finger_for }
import ./rules/game { Game }
import ./rules/palm { tick }
import ./rules/vector { Vector, xy }

// After a longer gap between frames, the game slows down rather than jumping.
const longest_frame = 0.1

pub var current = Game()
pub var camera = focus_of(Game())
var controls = Controls()

pub live down = @controls.fingers()

pub fn press_key(event: KeyEvent) {
  if finger_for(event.code) is none or event.ctrl or event.meta or event.alt { return }
  event.prevent_default()
  @controls.set_key(event.code, true)
}

pub fn release_key(event: KeyEvent) { @controls.set_key(event.code, false) }
pub fn touch(pointer: Int, finger: Finger) { @controls.touch(pointer, finger) }
pub fn lift(pointer: Int) { @controls.lift(pointer) }

// A key that's let go in another window is never reported.
task release_all {
  loop {
    await Window.wait_for(["blur"])
    @controls = Controls()
  }
}

task run {
  var last_frame = await Window.next_frame(), seconds_owed = 0.0
  loop {
    now = await Window.next_frame()
    seconds = min((now - last_frame) / 1000.0, longest_frame)
    last_frame = now
    seconds_owed += seconds
    while seconds_owed >= tick {
      @current.advance(@down)
      seconds_owed -= tick
    }

    @camera = @camera.mix(focus_of(@current), 1.0 - (-4.0 * seconds).exp())
  }
}

// The camera looks a little ahead of the hand, and above it.
fn focus_of(game: Game) -> Vector { game.crawler.hand.palm.position + xy(130.0, -105.0) }
