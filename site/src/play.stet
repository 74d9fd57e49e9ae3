// The game that's being played, and the loop that runs it.
import widgets/shortcuts
import ./bests
import ./cues
import ./rules/bolt { Bolt }
import ./rules/controls { Controls }
import ./rules/factory { Stretch, dock }
import ./rules/finale { Finale }
import ./rules/finger { Finger, finger_for }
import ./rules/game { Game }
import ./rules/ghost { Ghost }
import ./rules/palm { tick }
import ./rules/replay { Replay }
import ./rules/session { Session }
import ./rules/vector { Vector, xy }
import ./sound

// After a longer gap between frames, the game slows down rather than jumping.
const longest_frame = 0.1

// All that the page shows of a trip, apart from the game. It's set aside during practice.
data Scene { finale: Finale?, replay: Replay?, camera: Vector, is_paused: Bool }

pub var session = Session()
pub var ghost: Ghost? = none
pub var finale: Finale? = none
pub var replay: Replay? = none
pub var camera = focus_of(Game())
pub var is_paused = false
pub var is_choosing = false
pub var is_new_best = false

// The bolts that had gone up their chutes before the scene was shown, and mustn't rise again.
pub var already_sent = List<Bolt>()

var set_aside: Scene? = none
var controls = Controls()
var listener = shortcuts.Listener()

pub live current = @session.game()
pub live is_practicing = @session.attempt is not none
live is_in_menu = @is_paused or @is_choosing
pub live down = @replay?.down() else @controls.fingers()
pub live is_showing_results = @finale?.has_ended() else false

// These keys are all far from the five, so that a slip of the finger can't hit one.
pub type Command = retry | pause | mute

pub live commands = [
  shortcuts.Command { id: Command.retry, label: "Retry this stretch", keys: "backspace" },
  shortcuts.Command { id: Command.pause, label: "Pause", keys: "p" },
  shortcuts.Command { id: Command.mute, label: "Turn the sound off or on", keys: "m" },
]

pub fn press_key(event: KeyEvent) {
  // A Mac doesn't report a key that's let go while Command is down.
  if event.meta { let_go_of_keys() }

  if finger_for(event.code) is not none and not (event.ctrl or event.meta or event.alt) {
    event.prevent_default()
    @controls.set_key(event.code, true)
  } else {
    press_shortcut(event)
  }
}

// The menus call this too, since a keydown never leaves a dialog.
pub fn press_shortcut(event: KeyEvent) {
  if event.repeat {
    // A key that's only being held isn't a new press, so it mustn't work a button either.
    if event.key is " " | "Enter" { event.prevent_default() }
  } else if @listener.press(event, @commands) is some(command) {
    match command {
      :retry | :pause if @is_choosing => {}
      :retry => retry()
      :pause => if @is_paused { resume() } else { pause() }
      :mute => sound.toggle()
    }
  }
}

pub fn release_key(event: KeyEvent) {
  // Some browsers click the focused button when Space comes up, but here Space is the thumb.
  if event.code == Finger.thumb.code and not @is_in_menu { event.prevent_default() }
  @controls.set_key(event.code, false)
}

pub fn touch(pointer: Int, finger: Finger) { @controls.touch(pointer, finger) }
pub fn lift(pointer: Int) { @controls.lift(pointer) }
pub fn interrupt(pointer: Int) { @session.interrupt(edit @controls, pointer) }

pub fn go_back_to(stretch: Stretch) {
  @session.go_back_to(stretch)
  if @is_practicing { show(fresh_scene()) }
}

pub fn resume() { @is_paused = false }

pub fn retry() {
  if not @session.can_retry() { return }
  go_back_to(@current.stretch())
  resume()
}

pub fn pause() {
  @is_paused = true
  let_go_of_keys()
}

// The player hasn't chosen to drop a bolt, so the game waits for them to pinch it again.
fn let_go_of_keys() {
  @controls = Controls()
  @session.wait_for_pinch()
}

pub fn start_over() {
  @session.start_over()
  show(fresh_scene())
}

pub fn open_list() {
  @is_choosing = true
  let_go_of_keys()
}

pub fn close_list() { @is_choosing = false }

pub fn practice(stretch: Stretch) {
  if not @is_practicing {
    @set_aside = Scene { finale: @finale, replay: @replay, camera: @camera, is_paused: @is_paused }
  }

  @session.practice(stretch)
  show(fresh_scene())
  close_list()
}

pub fn leave_practice() {
  scene = @set_aside.take() else return
  @session.leave_practice()
  @ghost = none
  show(scene)

  // A finger that's still drumming mustn't begin the trip.
  @controls = Controls()
}

fn fresh_scene() -> Scene {
  Scene { finale: none, replay: none, camera: focus_of(@current), is_paused: false }
}

fn show(scene: Scene) {
  @finale = scene.finale
  @replay = scene.replay
  @camera = scene.camera
  @is_paused = scene.is_paused
  @already_sent = @current.crawler.bolts.filter(bolt => bolt.place == :delivered)
  move_ghost()
}

// Has the robot drum a stretch's rhythm, or stop drumming it.
pub fn toggle_replay(stretch: Stretch) {
  if @replay?.stretch == stretch {
    @replay = none
  } else {
    @replay = Replay { stretch, track: @current.track(stretch) }
  }
}

// A key that's let go in another window or page is never reported. A page that's left, or hidden on
// a phone, may get no blur.
task release_all {
  loop {
    await Window.wait_for(["blur", "pagehide", "visibilitychange"])
    let_go_of_keys()
    if @current.is_under_way() and not @session.has_result() { pause() }
  }
}

task run {
  run while not @is_in_menu

  var last_frame = await Window.next_frame(), seconds_owed = 0.0
  loop {
    now = await Window.next_frame()
    seconds = min((now - last_frame) / 1000.0, longest_frame)
    last_frame = now
    seconds_owed += seconds
    while seconds_owed >= tick {
      advance()
      seconds_owed -= tick
    }

    if @current.phase != :poised {
      @camera = @camera.mix(focus_of(@current), 1.0 - (-4.0 * seconds).exp())
    }
  }
}

// This runs several times a frame, so it reads the session, which is quicker than a live value.
fn advance() {
  events = @session.advance(@down)
  move_ghost()
  cues.sound_tick(events, @down, @session.game().x())
  if events.reached_line and @session.attempt is some(attempt) {
    @is_new_best = bests.add_attempt(attempt)
  }

  if edit @finale is some(finale) { finale.advance(@down) }
  if events.joined_wrist { finish() }

  // The player's own keys take over from a replay.
  if edit @replay is some(replay) {
    replay.now += 1
    if replay.has_ended() or @controls.fingers().count() > 0 { @replay = none }
  }
}

// Until an attempt's clock starts, its ghost is that of the newest best. From then on it follows
// that clock. The session never hears of it.
fn move_ghost() {
  attempt = @session.attempt else return
  if attempt.game.ticks() == 0 {
    @ghost = bests.track_of(attempt.stretch).map(best => Ghost(attempt.stretch, best))
  } else if edit @ghost is some(ghost) {
    ghost.keep_up_with(attempt.game.ticks())
  }
}

fn finish() {
  @finale = Finale { hand: @current.crawler.hand }
  bests.add_trip(@current.ticks())
}

// The camera looks a little ahead of the hand and above it, and in the end at the robot.
fn focus_of(game: Game) -> Vector {
  if game.phase == :joined { return dock + xy(-280.0, -165.0) }
  game.crawler.hand.palm.position + xy(130.0, -100.0)
}
