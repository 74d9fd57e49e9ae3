// Plays the page through its keyboard and its screen.
import test_tabs { BoundingBox, BrowserTab, css, open_blank_tab, open_tab, wait }
import ./rules/best_attempt { BestAttempt, text_of }
import ./rules/factory { Stretch }
import ./rules/finger { Finger }
import ./rules/pinch { Kind }
import ./rules/player { attempted, carry_for, chord, keys_at, next_keys, pinch_for }
import ./rules/press { presses }
import ./rules/track { Track }

pub const spare_finger = 6

// Sound would move a test to Chromium, which is several times slower.
pub fn open_muted_tab(browser: Str = "tab") -> BrowserTab {
  tab = open_tab("/", browser: browser)
  tab.press("m")
  tab
}

pub fn open_slow_tab(browser: Str = "tab") -> BrowserTab {
  tab = open_muted_tab(browser: browser)
  tab.set_frame_rate(10)
  tab
}

pub fn open_touch_screen(width: Int, height: Int, is_muted: Bool = true) -> BrowserTab {
  tab = open_blank_tab()
  tab.add_touch_screen()
  tab.resize(width, height)
  tab.visit("/")
  if is_muted { tab.press("m") }
  tab.set_frame_rate(10)
  tab
}

// Touches whatever is now in the middle of a place on the screen.
pub fn touch_middle(tab: BrowserTab, place: BoundingBox, finger: Int = 1) {
  (x, y) = (place.x + place.width / 2.0, place.y + place.height / 2.0)
  tab.finger_down(css("html"), x, y, finger: finger)
}

// Each of the player's fingers has its own number.
pub fn touch(tab: BrowserTab, target: Str, finger: Int) {
  tab.finger_down(target, 10.0, 10.0, finger: finger)
}

// Taps with a finger that's on no key, whatever the others are doing.
pub fn tap(tab: BrowserTab, target: Str) {
  touch(tab, target, spare_finger)
  tab.finger_up(finger: spare_finger)
}

pub fn screen_of(width: Int, height: Int) -> BoundingBox {
  BoundingBox { x: 0.0, y: 0.0, width: F64(width), height: F64(height) }
}

pub fn is_within(inner: BoundingBox, outer: BoundingBox) -> Bool {
  outer.x <= inner.x
    and inner.x + inner.width <= outer.x + outer.width
    and outer.y <= inner.y
    and inner.y + inner.height <= outer.y + outer.height
}

pub fn pressed(tab: BrowserTab) -> List<Text> { tab.texts(css(".key[aria-pressed=true] small")) }

// Holds down just these keys, which are written as in "_F", for a time.
pub fn hold(tab: BrowserTab, keys: Str, time: Duration) {
  for finger in Finger.all {
    is_down = tab.count(css(".key.{finger.name}[aria-pressed=true]")) == 1
    name = finger.cap.lower_ascii()
    if chord(keys).has(finger) and not is_down { tab.key_down(name) }
    if not chord(keys).has(finger) and is_down { tab.key_up(name) }
  }

  wait(time)
}

pub fn is_paused(tab: BrowserTab) -> Bool { tab.count(css("dialog[aria-label=Paused]")) == 1 }

// A pause has the page forget these keys, but they're still down on the keyboard.
pub fn let_go_of(tab: BrowserTab, keys: Str) {
  for finger in chord(keys).list() { tab.key_up(finger.cap.lower_ascii()) }
}

pub fn practice(tab: BrowserTab, stretch: Stretch) {
  tab.click("Practice")
  tab.click(stretch.title)
}

pub fn steady_track(stretch: Stretch) -> Track {
  attempted(stretch, game => next_keys(game, Kind.all)).track()
}

// Saves the steady player's attempt as a stretch's best, and returns its ticks.
pub fn save_best(tab: BrowserTab, stretch: Stretch) -> Int {
  track = steady_track(stretch)
  tab.store(:local, "best/{stretch.name}", text_of(stretch, BestAttempt { track }))
  track.ticks
}

pub fn drum(tab: BrowserTab, pattern: Str, rounds: Int, time: Duration = 300ms) {
  for _ in 0..rounds {
    for keys in pattern.split(' ') { hold(tab, keys, time) }
  }
}

// How far across the factory something is drawn. Its transform begins "translate(X Y)".
pub fn drawn_x(tab: BrowserTab, selector: Str) -> F64 {
  transform = tab.attribute(css(selector), "transform") else panic("it has no transform")
  (x, _) = (transform.strip_prefix("translate(") else "").cut(' ')
  x.to_float() else panic("its transform has another form")
}

pub fn hand_x(tab: BrowserTab) -> F64 { drawn_x(tab, ".player .cuff-mount") }

// Where the first of the bolts that are still to be delivered is drawn.
pub fn first_bolt_x(tab: BrowserTab) -> F64 { drawn_x(tab, ".cuff-mount + .bolt") }

// Where the hand, a held bolt, the camera, the belt and the first press are drawn, and how far the
// roll and the clock have got. One that isn't drawn just now is none.
pub fn picture_of(tab: BrowserTab) -> List<Text?> {
  [
    (".player .cuff-mount", "transform"),
    (".bolt.held", "transform"),
    (".stage > g:last-child", "transform"),
    (".slats ~ .slats", "d"),
    (".presses > :first-child", "transform"),
    (".rhythm .paper svg", "viewBox"),
  ].map(((selector, name)) => if tab.count(css(selector)) == 0 {
    none
  } else {
    tab.attribute(css(selector), name)
  }) + [some(clock_of(tab))]
}

pub fn clock_of(tab: BrowserTab) -> Text { tab.texts(css(".clock")).join("") }

pub fn manifest(tab: BrowserTab) -> List<Text> { tab.texts(css(".manifest li")) }

// A chart's viewBox is "0 0 TICKS 50".
pub fn charted_ticks(tab: BrowserTab, stretch: Stretch) -> Int {
  view_box = tab.attribute(css("#chart-{stretch.name} .paper svg"), "viewBox") else ""
  view_box.split(' ').list()[2].to_int() else panic("the chart has no width")
}

pub fn has_result(tab: BrowserTab) -> Bool { tab.count(css(".result")) == 1 }

// The heading of a practice attempt's result, and what's said beside it.
pub fn result_of(tab: BrowserTab) -> List<Text> { tab.texts(css(".result h2, .result hgroup p")) }

// Plays a pattern until the attempt is over, and lets go.
pub fn drum_to_line(tab: BrowserTab, pattern: Str) {
  for beat in 0..200 {
    if has_result(tab) { return hold(tab, "-", 0ms) }
    hold(tab, keys_at(beat, pattern), 300ms)
  }

  panic("the hand is stuck at {hand_x(tab)}")
}

pub fn advice_of(tab: BrowserTab) -> Text { tab.texts(css(".advice p")).join("") }

fn trot(beat: Int) -> Str { keys_at(beat, "AS DF") }

// The keys that some words name, such as "_" and "F" for "Hold Space and F to carry on."
fn keys_named_in(advice: Str) -> List<Text> {
  words = advice.replace("Space", "_").replace(",", "").replace(".", "")
  words.split(' ').list().filter(word => word.size == 1).map(word => Text(word))
}

// The keys for a beat, for someone who has nothing to go by but the advice's words.
pub fn advised_keys(advice: Str, beat: Int) -> Text {
  if advice.starts_with("Pinch it!") {
    if advice.contains("one finger") { return pinch_for(:small) }
    return pinch_for(if advice.contains("two fingers") { :medium } else { :large })
  }

  if advice.starts_with("Keep pinching") {
    // The first two legs take turns, and a lone one rests every other beat.
    legs = keys_named_in(advice)
    pinch = ["_", "A", "S", "D", "F"].filter(key => not legs.has(key)).join("")
    return pinch + (legs.get(beat % 2) else "")
  }

  if advice.ends_with("to carry on.") { return keys_named_in(advice).join("") }
  if advice.starts_with("Let go") { "-" } else { trot(beat) }
}

// Plays as someone would who does what the advice says, until the page is as wanted.
pub fn follow_advice(tab: BrowserTab, is_done: fn() -> Bool) {
  for beat in 0..900 {
    if is_done() { return }
    advice = advice_of(tab)
    keys = advised_keys(advice, beat)
    if keys == trot(beat) {
      stride(tab, beat)
    } else {
      hold(tab, keys, if advice.starts_with("Keep pinching") { 300ms } else { 400ms })
    }
  }

  panic("the player is stuck at {hand_x(tab)}, being told: {advice_of(tab)}")
}

// One step of a trot. Short of a press, it first waits for that to strike.
fn stride(tab: BrowserTab, beat: Int) {
  for i, press in presses {
    if not 290.0 < press.anvil.x - hand_x(tab) < 400.0 { continue }
    red_lamp = css(".presses > :nth-child({i + 1}) .warning")
    while tab.count(red_lamp) == 0 { hold(tab, "-", 200ms) }
    while tab.count(red_lamp) == 1 { hold(tab, "-", 200ms) }
  }

  hold(tab, trot(beat), 300ms)
}

pub fn crawl_until(tab: BrowserTab, is_done: fn() -> Bool) {
  for beat in 0..400 {
    if is_done() { return }
    stride(tab, beat)
  }

  panic("the hand is stuck at {hand_x(tab)}")
}

// Stops with the next bolt under the knuckles, and the keys of the last stride still down.
pub fn crawl_to_bolt(tab: BrowserTab) {
  crawl_until(tab, () => advice_of(tab).starts_with("Pinch it!"))
}

pub fn pick_up_small_bolt(tab: BrowserTab, pinch: Str = pinch_for(:small)) {
  crawl_to_bolt(tab)
  hold(tab, pinch, 400ms)
  expect manifest(tab)[0] == "Small bolt in hand"
}

// Leaves the small bolt pinched by the player's first two fingers, on Space and F.
pub fn pinch_by_touch(tab: BrowserTab) {
  crawl_to_bolt(tab)
  hold(tab, "-", 0ms)
  touch(tab, "Thumb", 1)
  touch(tab, "Index", 2)
  wait(400ms)
  expect manifest(tab)[0] == "Small bolt in hand"
}

// Plays a trip until the medium bolt is halfway along the belt, with Space, S, D and F down.
pub fn carry_onto_belt(tab: BrowserTab) {
  follow_advice(tab, () => manifest(tab)[1] == "Medium bolt in hand")
  while drawn_x(tab, ".bolt.held") < Stretch.conveyor.left() + 800.0 {
    drum(tab, carry_for(:medium), 1)
  }
}

// Lets go within a beat of the wrist taking the hand. The results come three seconds after that.
pub fn finish_trip(tab: BrowserTab) {
  follow_advice(tab, () => advice_of(tab) == "You're back on. Give us a wave!")
  hold(tab, "-", 0ms)
}

// Opens a tab, and plays a trip until its results are showing.
pub fn open_at_results() -> BrowserTab {
  tab = open_slow_tab()
  finish_trip(tab)
  wait(4s)
  tab
}
