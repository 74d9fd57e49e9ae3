// One finger. It weighs nothing, and is modeled by its tip, which a spring draws toward the place
// where the finger wants it. When the ground stops the tip, that spring pulls the palm instead.
import ./finger { Finger }
import ./ground { Contact, Ground }
import ./palm { Palm, Push, tick }
import ./pinch { tip_radius }
import ./vector { Vector, xy }

const stiffness = 55.0

// The spring also resists the palm's speed, as if it were stretched by this many seconds of it.
const damping_seconds = 0.06

// The spring stretches only so far, which limits the strength of one finger.
const longest_pull = 20.0
const longest_press = 16.0
const relaxed_pull = 2.0

const curl_seconds = 0.26
const uncurl_seconds = 0.17
const grasp_seconds = 0.1

// How high above the ground an open finger waits.
const hover = 22.0

// A tip this near to the ground is resting on it.
pub const touch_radius = tip_radius + 0.5

// No tip pushes on the ground from a distance: the gap between the two is 1 at most.
pub proof fn resting_is_near() { claim touch_radius - tip_radius <= 1.0 }

// How far a tip moves in a tick. It's too little to pass through a wall, but a tip comes down fast
// so that a quick tap still counts.
const longest_move = tip_radius - 1.0
const longest_drop = 16.0
const closing_move = 4.0

// Where a finger joins the palm, and how long it is. The rest is measured from that root: where the
// tip waits when it's open, how far ahead it is when shut, and how far down it presses.
pub data Shape { root: Vector, length: F64, open: Vector, shut: F64 = -6.0, depth: F64 = 58.0 }

const knuckles = xy(48.0, -28.0)

// The open fingers fan out. The thumb curls the other way from them, so it pushes backward.
pub table shape_of(finger: Finger) -> Shape {
  :little => Shape { root: knuckles, length: 108.0, open: xy(96.0, -26.0) }
  :ring   => Shape { root: knuckles, length: 122.0, open: xy(110.0, -10.0) }
  :middle => Shape { root: knuckles, length: 130.0, open: xy(116.0, 8.0) }
  :index  => Shape { root: knuckles, length: 126.0, open: xy(108.0, 24.0) }
  :thumb  => Shape { root: xy(-38.0, -12.0), length: 104.0, open: xy(4.0, 10.0), shut: 92.0, depth: 44.0 }
}

// A finger is open at 0, and shut at 1.
pub type Curl = F64 where 0.0 <= it <= 1.0

// The grasp runs from 0, for a leg, to 1, on a bolt.
pub data Digit {
  finger: Finger,
  tip: Vector,
  curl: Curl = 0.0,
  grasp: F64 = 0.0,
  is_planted: Bool = false,
}

pub fn Digit.new(finger: Finger, palm: Palm) -> Digit {
  shape = shape_of(finger)
  Digit { finger, tip: palm.to_world(shape.root) + shape.open }
}

// The finger after curling or uncurling for one tick, and what that does to the palm.
pub fn Digit.walked(self, is_down: Bool, palm: Palm, ground: Ground) -> (Digit, Push?) {
  claim result.0.finger == @finger

  // Its key curls it until it's shut, and otherwise it uncurls until it's open.
  spec curl = result.0.curl
  claim if is_down { curl > @curl or curl == 1.0 } else { curl < @curl or curl == 0.0 }

  // It pushes only with its tip, and only where that's on the ground.
  claim if result.1 is some(push) {
    identical(push.at, result.0.tip) and ground.touches(push.at, touch_radius)
  }

  var digit = copy self
  push = digit.walk(is_down, palm, ground)
  (digit, push)
}

fn Digit.walk(edit self, is_down: Bool, palm: Palm, ground: Ground) -> Push? {
  claim if result is not none { ground.touches(@tip, touch_radius) }

  change = if is_down { tick / curl_seconds } else { -tick / uncurl_seconds }
  @curl = (@curl + change).clamp(0.0, 1.0)
  @grasp = max(0.0, @grasp - tick / grasp_seconds)
  aim = if is_down { @pressing_aim(palm, ground) } else { @resting_aim(palm, ground) }
  @move_toward(aim, is_down, palm, ground)

  contact = ground.contact(@tip, touch_radius)
  @is_planted = is_down and contact is not none
  touched = try contact
  stretch = @stretch(aim, is_down, palm, touched)

  // An open finger's magnet is off, so the ground can push it but can't hold it.
  if stretch.dot(touched.normal) >= 0.0 and not is_down { return none }
  twist = if is_down and touched.surface.cling > 0.0 { leveling(palm) } else { 0.0 }
  Push { at: @tip, force: stretch * -stiffness, twist }
}

// Moves the tip toward its place on a bolt. That takes it off the ground, so it pushes on nothing.
pub fn Digit.close_on(edit self, spot: Vector, palm: Palm) {
  @curl = min(1.0, @curl + tick / curl_seconds)
  @grasp = min(1.0, @grasp + tick / grasp_seconds)
  @is_planted = false
  @tip += (spot - @tip).limited_to(closing_move + palm.velocity_at(spot).length() * tick)
}

// A finger that has a firm hold keeps the palm from rearing up, which levers it over a ledge.
fn leveling(palm: Palm) -> F64 {
  rearing = -palm.angle - 0.25 - palm.spin * 0.08
  (rearing * 250_000.0).clamp(0.0, 60_000.0)
}

// The knuckles give way when the palm tilts, so the fingers go on reaching for the floor.
fn Digit.point(self, palm: Palm, depth: F64) -> Vector {
  shape = shape_of(@finger)
  ahead = shape.open.x + (shape.shut - shape.open.x) * @curl
  palm.to_world(shape.root) + xy(ahead, depth).turned(palm.angle * 0.3)
}

// Where the ground falls away, a finger reaches down after it.
fn Digit.pressing_aim(self, palm: Palm, ground: Ground) -> Vector {
  usual = @point(palm, shape_of(@finger).depth)
  level = ground.level_at(usual.x) else usual.y
  @within_reach(xy(usual.x, max(usual.y, level - tip_radius + 2.0)), palm)
}

fn Digit.within_reach(self, point: Vector, palm: Palm) -> Vector {
  shape = shape_of(@finger)
  root = palm.to_world(shape.root)
  root + (point - root).limited_to(shape.length)
}

// A finger that's let go lifts clear of whatever is under it, so it feels its way up onto a ledge.
fn Digit.resting_aim(self, palm: Palm, ground: Ground) -> Vector {
  loose = @point(palm, shape_of(@finger).open.y)
  var y = loose.y
  for x in [loose.x, @tip.x] {
    if ground.level_at(x) is some(level) { y = min(y, level - hover) }
  }

  @within_reach(xy(loose.x, y), palm)
}

fn Digit.move_toward(edit self, aim: Vector, is_down: Bool, palm: Palm, ground: Ground) {
  motion = match ground.contact(@tip, touch_radius) {
    some(contact) if is_down =>
      slip(@stretch(aim, is_down, palm, contact), contact) + contact.velocity() * tick
    else => (aim - @tip) * (if is_down { 0.6 } else { 0.2 }) + palm.velocity * tick
  }

  limited =
    xy(motion.x.clamp(-longest_move, longest_move), motion.y.clamp(-longest_move, longest_drop))

  // However good its hold, a tip is dragged along once its finger is at full stretch.
  @tip = ground.expel(@within_reach(@tip + limited, palm), tip_radius)
}

// How far the spring of a tip that's on the ground is stretched.
fn Digit.stretch(self, aim: Vector, is_down: Bool, palm: Palm, contact: Contact) -> Vector {
  if not is_down { return (aim - @tip).limited_to(relaxed_pull) }
  gap = aim - @tip
  held = xy(gap.x.clamp(-longest_pull, longest_pull), min(gap.y, longest_press))
  held + (palm.velocity_at(@tip) - contact.velocity()) * damping_seconds
}

// A tip stays put for as long as friction can hold it, and otherwise slides until friction can.
fn slip(stretch: Vector, contact: Contact) -> Vector {
  pressure = contact.surface.cling - stretch.dot(contact.normal)
  if pressure <= 0.0 { return stretch }
  sideways = stretch - contact.normal * stretch.dot(contact.normal)
  sideways - sideways.limited_to(pressure * contact.surface.grip)
}
