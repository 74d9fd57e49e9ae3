// The game that's being played, and the loop that runs it.
import widgets/shortcuts
import ./rules/controls { Controls }
import ./rules/factory { Stretch, dock }
import ./rules/finale { Finale }
import ./rules/finger { Finger, finger_for }
import ./rules/game { Game }
import ./rules/palm { tick }
import ./rules/vector { Vector, xy }

// After a longer gap between frames, the game slows down rather than jumping.
const longest_frame = 0.1

pub var current = Game()
pub var ending: Finale? = none
pub var camera = focus_of(Game())
pub var is_paused = false
var controls = Controls()
var listener = shortcuts.Listener()

pub live down = @controls.fingers()
pub live is_over = @ending?.is_over() else false

// These keys are all far from the five, so that a slip of the finger can't hit one.
pub type Command = retry | pause

pub live commands = [
  shortcuts.Command { id: Command.retry, label: "Retry this stretch", keys: "backspace" },
  shortcuts.Command { id: Command.pause, label: "Pause", keys: "p" },
]

pub fn press_key(event: KeyEvent) {
  if finger_for(event.code) is not none and not (event.ctrl or event.meta or event.alt) {
    event.prevent_default()
    @controls.set_key(event.code, true)
  } else if @listener.press(event, @commands) is some(command) {
    match command {
      :retry => retry()
      :pause => pause()
    }
  }
}

pub fn release_key(event: KeyEvent) {
  // Some browsers click the focused button when Space comes up, but here Space is the thumb.
  if event.code == Finger.thumb.code and not @is_paused { event.prevent_default() }
  @controls.set_key(event.code, false)
}

pub fn touch(pointer: Int, finger: Finger) { @controls.touch(pointer, finger) }
pub fn lift(pointer: Int) { @controls.lift(pointer) }

pub fn go_back_to(stretch: Stretch) { @current.go_back_to(stretch) }
pub fn retry() { go_back_to(@current.stretch()) }
pub fn resume() { @is_paused = false }

pub fn pause() {
  @is_paused = true
  @controls = Controls()
}

pub fn start_over() {
  @current = Game()
  @ending = none
  @camera = focus_of(@current)
  resume()
}

// A key that's let go in another window is never reported.
task release_all {
  loop {
    await Window.wait_for(["blur"])
    @controls = Controls()
    if @current.is_under_way() { pause() }
  }
}

task run {
  run while not @is_paused

  var last_frame = await Window.next_frame(), seconds_owed = 0.0
  loop {
    now = await Window.next_frame()
    seconds = min((now - last_frame) / 1000.0, longest_frame)
    last_frame = now
    seconds_owed += seconds
    while seconds_owed >= tick {
      advance()
      seconds_owed -= tick
    }

    @camera = @camera.mix(focus_of(@current), 1.0 - (-4.0 * seconds).exp())
  }
}

fn advance() {
  @current.advance(@down)
  if edit @ending is some(ending) {
    ending.advance(@down)
  } else if @current.phase == :joined {
    @ending = Finale { hand: @current.crawler.hand }
  }
}

// The camera looks a little ahead of the hand and above it, and in the end at the robot.
fn focus_of(game: Game) -> Vector {
  if game.phase == :joined { return dock + xy(-280.0, -165.0) }
  game.crawler.hand.palm.position + xy(130.0, -100.0)
}
