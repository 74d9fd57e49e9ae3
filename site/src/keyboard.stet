// What the five finger keys and the three shortcuts do.
import widgets/shortcuts
import ./menus
import ./play
import ./rules/finger { Finger, finger_for }
import ./scene
import ./sound

// These keys are all far from the five, so that a slip of the finger can't hit one.
pub type Command = retry | pause | mute

pub live commands = [
  shortcuts.Command { id: Command.retry, label: "Retry this stretch", keys: "backspace" },
  shortcuts.Command { id: Command.pause, label: "Pause", keys: "p" },
  shortcuts.Command { id: Command.mute, label: "Turn the sound off or on", keys: "m" },
]

var listener = shortcuts.Listener()

pub fn press_key(event: KeyEvent) {
  // A Mac doesn't report a key that's let go while Command is down.
  if event.meta { play.let_go_of_keys() }

  if finger_for(event.code) is not none and not (event.ctrl or event.meta or event.alt) {
    event.prevent_default()
    play.set_key(event.code, true)
  } else {
    press_shortcut(event)
  }
}

// The menus call this too, since a keydown never leaves a dialog.
pub fn press_shortcut(event: KeyEvent) {
  if event.repeat {
    // A key that's only being held isn't a new press, so it mustn't work a button either.
    if event.key is " " | "Enter" { event.prevent_default() }
  } else if @listener.press(event, @commands) is some(command) {
    match command {
      :retry | :pause if menus.is_choosing => {}
      :retry => play.retry()
      :pause => if scene.is_paused { menus.resume() } else { menus.pause() }
      :mute => sound.toggle()
    }
  }
}

pub fn release_key(event: KeyEvent) {
  // Some browsers click the focused button when Space comes up, but here Space is the thumb.
  if event.code == Finger.thumb.code and not menus.is_open { event.prevent_default() }
  play.set_key(event.code, false)
}
