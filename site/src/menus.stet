// The pause menu and the list of stretches. The game stands still while either is open.
import ./play
import ./scene

pub var is_choosing = false
pub live is_open = scene.is_paused or @is_choosing

pub fn pause() {
  scene.set_paused(true)
  play.let_go_of_keys()
}

pub fn resume() { scene.set_paused(false) }

pub fn open_list() {
  @is_choosing = true
  play.let_go_of_keys()
}

pub fn close_list() { @is_choosing = false }

// A page that's left, or hidden on a phone, may get no blur.
task pause_when_away {
  loop {
    await Window.wait_for(["blur", "pagehide", "visibilitychange"])
    is_playing = play.current.is_under_way() and not play.session.has_result()

    // Even with nothing to pause, a key that's let go in another window or page is never reported.
    if is_playing { pause() } else { play.let_go_of_keys() }
  }
}
