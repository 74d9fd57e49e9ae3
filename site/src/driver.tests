// Plays the page through its keyboard.
import test_tabs { BrowserTab, css, wait }
import ./rules/finger { Finger }
import ./rules/player { chord }

// Holds down just these keys, which are written as in "_F", for a time.
pub fn hold(tab: BrowserTab, keys: Str, time: Duration) {
  for finger in Finger.all {
    is_down = tab.count(css(".key.{finger.name}[aria-pressed=true]")) == 1
    name = finger.cap.lower_ascii()
    if chord(keys).has(finger) and not is_down { tab.key_down(name) }
    if not chord(keys).has(finger) and is_down { tab.key_up(name) }
  }

  wait(time)
}

pub fn drum(tab: BrowserTab, pattern: Str, rounds: Int, time: Duration = 300ms) {
  for _ in 0..rounds {
    for keys in pattern.split(' ') { hold(tab, keys, time) }
  }
}

// How far across the factory something is drawn. Its transform begins "translate(X Y)".
pub fn drawn_x(tab: BrowserTab, selector: Str) -> F64 {
  transform = tab.attribute(css(selector), "transform") else panic("it has no transform")
  (x, _) = (transform.strip_prefix("translate(") else "").cut(' ')
  x.to_float() else panic("its transform has another form")
}

pub fn hand_x(tab: BrowserTab) -> F64 { drawn_x(tab, ".hand .cuff-mount") }
