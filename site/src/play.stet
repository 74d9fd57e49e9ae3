// The game that's being played, and the loop that runs it.
import widgets/shortcuts
import ./bests
import ./cues
import ./ghost
import ./rules/controls { Controls }
import ./rules/factory { Stretch }
import ./rules/finger { Finger, finger_for }
import ./rules/palm { tick }
import ./rules/session { Session }
import ./scene { Scene }
import ./sound

// After a longer gap between frames, the game slows down rather than jumping.
const longest_frame = 0.1

pub var session = Session()
pub var is_choosing = false
pub var is_new_best = false

var set_aside: Scene? = none
var controls = Controls()
var listener = shortcuts.Listener()

pub live current = @session.game()
pub live is_practicing = @session.attempt is not none
live is_in_menu = scene.is_paused or @is_choosing
pub live down = scene.replay?.down() else @controls.fingers()

// These keys are all far from the five, so that a slip of the finger can't hit one.
pub type Command = retry | pause | mute

pub live commands = [
  shortcuts.Command { id: Command.retry, label: "Retry this stretch", keys: "backspace" },
  shortcuts.Command { id: Command.pause, label: "Pause", keys: "p" },
  shortcuts.Command { id: Command.mute, label: "Turn the sound off or on", keys: "m" },
]

pub fn press_key(event: KeyEvent) {
  // A Mac doesn't report a key that's let go while Command is down.
  if event.meta { let_go_of_keys() }

  if finger_for(event.code) is not none and not (event.ctrl or event.meta or event.alt) {
    event.prevent_default()
    @controls.set_key(event.code, true)
  } else {
    press_shortcut(event)
  }
}

// The menus call this too, since a keydown never leaves a dialog.
pub fn press_shortcut(event: KeyEvent) {
  if event.repeat {
    // A key that's only being held isn't a new press, so it mustn't work a button either.
    if event.key is " " | "Enter" { event.prevent_default() }
  } else if @listener.press(event, @commands) is some(command) {
    match command {
      :retry | :pause if @is_choosing => {}
      :retry => retry()
      :pause => if scene.is_paused { resume() } else { pause() }
      :mute => sound.toggle()
    }
  }
}

pub fn release_key(event: KeyEvent) {
  // Some browsers click the focused button when Space comes up, but here Space is the thumb.
  if event.code == Finger.thumb.code and not @is_in_menu { event.prevent_default() }
  @controls.set_key(event.code, false)
}

pub fn touch(pointer: Int, finger: Finger) { @controls.touch(pointer, finger) }
pub fn lift(pointer: Int) { @controls.lift(pointer) }
pub fn interrupt(pointer: Int) { @session.interrupt(edit @controls, pointer) }

pub fn go_back_to(stretch: Stretch) {
  @session.go_back_to(stretch)
  if @is_practicing { show(Scene(@current)) }
}

pub fn resume() { scene.set_paused(false) }

pub fn retry() {
  if not @session.can_retry() { return }
  go_back_to(@current.stretch())
  resume()
}

pub fn pause() {
  scene.set_paused(true)
  let_go_of_keys()
}

// The player hasn't chosen to drop a bolt, so the game waits for them to pinch it again.
fn let_go_of_keys() {
  @controls = Controls()
  @session.wait_for_pinch()
}

pub fn start_over() {
  @session.start_over()
  show(Scene(@current))
}

pub fn open_list() {
  @is_choosing = true
  let_go_of_keys()
}

pub fn close_list() { @is_choosing = false }

pub fn practice(stretch: Stretch) {
  if not @is_practicing { @set_aside = scene.shown }
  @session.practice(stretch)
  show(Scene(@current))
  close_list()
}

pub fn leave_practice() {
  trip_scene = @set_aside.take() else return
  @session.leave_practice()
  show(trip_scene)

  // A finger that's still drumming mustn't begin the trip.
  @controls = Controls()
}

fn show(next: Scene) {
  scene.show(next, @current)
  if @session.attempt is some(attempt) { ghost.accompany(attempt) } else { ghost.dismiss() }
}

// A key that's let go in another window or page is never reported. A page that's left, or hidden on
// a phone, may get no blur.
task release_all {
  loop {
    await Window.wait_for(["blur", "pagehide", "visibilitychange"])
    let_go_of_keys()
    if @current.is_under_way() and not @session.has_result() { pause() }
  }
}

task run {
  run while not @is_in_menu

  var last_frame = await Window.next_frame(), seconds_owed = 0.0
  loop {
    now = await Window.next_frame()
    seconds = min((now - last_frame) / 1000.0, longest_frame)
    last_frame = now
    seconds_owed += seconds
    while seconds_owed >= tick {
      advance()
      seconds_owed -= tick
    }

    scene.move_camera(seconds, @current)
  }
}

// This runs several times a frame, so it reads the session, which is quicker than a live value.
fn advance() {
  fingers = @down
  events = @session.advance(fingers)
  cues.sound_tick(events, fingers, @session.game().x())
  scene.advance(fingers, @controls.fingers())
  if @session.attempt is some(attempt) {
    ghost.accompany(attempt)
    if events.reached_line { @is_new_best = bests.add_attempt(attempt) }
  } else if events.joined_wrist {
    scene.begin_finale(@session.trip.crawler.hand)
    bests.add_trip(@session.trip.ticks())
  }
}
