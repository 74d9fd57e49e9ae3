// One finger. It weighs nothing, and is modeled by its tip, which a spring draws toward the place
// where the finger wants it. When the ground stops the tip, that spring pulls the palm instead.
import ./finger { Finger }
import ./ground { Contact, Ground }
import ./palm { Palm, Push, tick }
import ./pinch { tip_radius }
import ./vector { Vector, xy }

const stiffness = 55.0

// The spring also resists the palm's speed, as if it were stretched by this many seconds of it.
const damping_seconds = 0.06

// The spring stretches only so far, which limits the strength of one finger.
const longest_pull = 20.0
const longest_press = 16.0
const relaxed_pull = 2.0

const curl_seconds = 0.3
const uncurl_seconds = 0.17

// How high above the ground an open finger waits.
const hover = 22.0

// A tip this near to the ground is resting on it.
pub const touch_radius = tip_radius + 0.5

// No tip moves further than this in a tick, so none can pass through the ground.
const longest_move = tip_radius - 1.0
const closing_move = 4.0

// Where a finger joins the palm, how long it is, how far ahead of its root its tip is when open and
// when shut, and how far below it presses. The thumb curls the other way, so it pushes backward.
pub data Shape { root: Vector, length: F64, open: F64, shut: F64, depth: F64 = 58.0 }

pub table shape_of(finger: Finger) -> Shape {
  :little => Shape { root: xy(48.0, -28.0), length: 108.0, open: 84.0, shut: -6.0 }
  :ring   => Shape { root: xy(48.0, -28.0), length: 122.0, open: 100.0, shut: -6.0 }
  :middle => Shape { root: xy(48.0, -28.0), length: 130.0, open: 110.0, shut: -6.0 }
  :index  => Shape { root: xy(48.0, -28.0), length: 126.0, open: 104.0, shut: -6.0 }
  :thumb  => Shape { root: xy(-8.0, -20.0), length: 92.0, open: -62.0, shut: 34.0, depth: 46.0 }
}

// The curl runs from 0, which is open, to 1.
pub data Digit { finger: Finger, tip: Vector, curl: F64 = 0.0, is_planted: Bool = false }

pub fn Digit.new(finger: Finger, palm: Palm) -> Digit {
  shape = shape_of(finger)
  Digit { finger, tip: palm.to_world(shape.root) + xy(shape.open, 12.0) }
}

// Curls or uncurls the finger for one tick, and returns what that does to the palm.
pub fn Digit.walk(edit self, is_down: Bool, palm: Palm, ground: Ground) -> Push? {
  claim if result is not none { ground.touches(@tip, touch_radius) }

  change = if is_down { tick / curl_seconds } else { -tick / uncurl_seconds }
  @curl = (@curl + change).clamp(0.0, 1.0)
  aim = if is_down { @pressing_aim(palm, ground) } else { @resting_aim(palm, ground) }
  @move_toward(aim, is_down, palm, ground)

  contact = ground.contact(@tip, touch_radius)
  @is_planted = is_down and contact is not none
  touched = try contact
  stretch = @stretch(aim, is_down, palm, touched)

  // An open finger's magnet is off, so the ground can push it but can't hold it.
  if stretch.dot(touched.normal) >= 0.0 and not is_down { return none }
  twist = if is_down and touched.surface.cling > 0.0 { leveling(palm) } else { 0.0 }
  Push { at: @tip, force: stretch * -stiffness, twist }
}

// Moves the tip toward its place on a bolt. That takes it off the ground, so it pushes on nothing.
pub fn Digit.close_on(edit self, spot: Vector, palm: Palm) {
  @curl = min(1.0, @curl + tick / curl_seconds)
  @is_planted = false
  @tip += (spot - @tip).limited_to(closing_move + palm.velocity_at(spot).length() * tick)
}

// A finger that has a firm hold keeps the palm from rearing up, which levers it over a ledge.
fn leveling(palm: Palm) -> F64 {
  rearing = -palm.angle - 0.25 - palm.spin * 0.08
  (rearing * 250_000.0).clamp(0.0, 60_000.0)
}

// The knuckles give way when the palm tilts, so the fingers go on reaching for the floor.
fn Digit.point(self, palm: Palm, depth: F64) -> Vector {
  shape = shape_of(@finger)
  ahead = shape.open + (shape.shut - shape.open) * @curl
  palm.to_world(shape.root) + xy(ahead, depth).turned(palm.angle * 0.3)
}

// Where the ground falls away, a finger reaches down after it.
fn Digit.pressing_aim(self, palm: Palm, ground: Ground) -> Vector {
  usual = @point(palm, shape_of(@finger).depth)
  level = ground.level_at(usual.x) else usual.y
  @within_reach(xy(usual.x, max(usual.y, level - tip_radius + 2.0)), palm)
}

fn Digit.within_reach(self, point: Vector, palm: Palm) -> Vector {
  shape = shape_of(@finger)
  root = palm.to_world(shape.root)
  root + (point - root).limited_to(shape.length)
}

// A finger that's let go lifts clear of whatever is under it, so it feels its way up onto a ledge.
fn Digit.resting_aim(self, palm: Palm, ground: Ground) -> Vector {
  loose = @point(palm, 24.0)
  var y = loose.y
  for x in [loose.x, @tip.x] {
    if ground.level_at(x) is some(level) { y = min(y, level - hover) }
  }

  @within_reach(xy(loose.x, y), palm)
}

fn Digit.move_toward(edit self, aim: Vector, is_down: Bool, palm: Palm, ground: Ground) {
  motion = match ground.contact(@tip, touch_radius) {
    some(contact) if is_down =>
      slip(@stretch(aim, is_down, palm, contact), contact) + contact.velocity() * tick
    else => (aim - @tip) * 0.3 + palm.velocity * tick
  }

  @tip = ground.expel(@tip + motion.limited_to(longest_move), tip_radius)
}

// How far the spring of a tip that's on the ground is stretched.
fn Digit.stretch(self, aim: Vector, is_down: Bool, palm: Palm, contact: Contact) -> Vector {
  if not is_down { return (aim - @tip).limited_to(relaxed_pull) }
  gap = aim - @tip
  held = xy(gap.x.clamp(-longest_pull, longest_pull), min(gap.y, longest_press))
  held + (palm.velocity_at(@tip) - contact.velocity()) * damping_seconds
}

// A tip stays put for as long as friction can hold it, and otherwise slides until friction can.
fn slip(stretch: Vector, contact: Contact) -> Vector {
  pressure = contact.surface.cling - stretch.dot(contact.normal)
  if pressure <= 0.0 { return stretch }
  sideways = stretch - contact.normal * stretch.dot(contact.normal)
  sideways - sideways.limited_to(pressure * contact.surface.grip)
}
