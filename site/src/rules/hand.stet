// The whole hand: a palm, and five fingers that are its only way to move.
import ./digit { Digit, touch_radius }
import ./finger { Finger, Fingers }
import ./ground { Ground }
import ./palm { Palm, Push, pad_radius }
import ./pinch { Kind, spot_on }
import ./vector { Vector, xy }

// No part of the hand is further than this from the middle of its palm.
pub const span = 220.0

pub data Hand { palm: Palm, digits: [Digit; 5] }

// An open hand that lies on level ground at this point.
pub fn Hand.new(point: Vector) -> Hand {
  claim result.palm.velocity == Vector {} and result.palm.spin == 0.0
  claim result.has_each_finger()

  palm = Palm { position: point - xy(0.0, pad_radius) }
  digits = [
    Digit(:little, palm),
    Digit(:ring, palm),
    Digit(:middle, palm),
    Digit(:index, palm),
    Digit(:thumb, palm),
  ]

  Hand { palm, digits }
}

pub spec fn Hand.has_each_finger(self) -> Bool {
  every i in 0..5 { Int(@digits[i].finger) == i }
}

pub fn Hand.tip(self, finger: Finger) -> Vector { @digits[Int(finger)].tip }

spec fn is_walking_on(digit: Digit, grasping: Fingers, ground: Ground) -> Bool {
  not grasping.has(digit.finger) and ground.touches(digit.tip, touch_radius)
}

// What a finger may do to the palm. That's nothing, unless it's free and its tip ends up on the
// ground, and then it depends on no key but its own.
spec fn push_of(
  digit: Digit,
  down: Fingers,
  grasping: Fingers,
  palm: Palm,
  ground: Ground,
) -> Push? {
  (moved, push) = digit.walked(down.has(digit.finger), palm, ground)
  if is_walking_on(moved, grasping, ground) { push } else { none }
}

// The hand moves itself only by pushing or pulling on something, and a finger that's grasping is no
// leg. So in every tick, all that acts on the palm is gravity, the ground that it lies on, and each
// free fingertip that's on the ground.
pub spec fn Hand.has_crawled_from(
  self,
  before: Hand,
  down: Fingers,
  grasping: Fingers,
  ground: Ground,
) -> Bool {
  palm = before.palm
  legs = before.digits.filter_map(digit => push_of(digit, down, grasping, palm, ground))
  identical(@palm, palm.pushed_by(palm.support(ground) + legs).falling()) and every i in 0..5 {
    digit = before.digits[i]
    grasping.has(digit.finger)
      or identical(@digits[i], digit.walked(down.has(digit.finger), palm, ground).0)
  }
}

// The harm that this rules out is flight: a palm that's touching nothing just falls, unless a free
// finger has a hold.
pub spec fn Hand.falls_if_unsupported(
  self,
  before: Palm,
  grasping: Fingers,
  ground: Ground,
) -> Bool {
  before.touches(ground)
    or (any i in 0..5 { is_walking_on(@digits[i], grasping, ground) })
    or identical(@palm, before.falling())
}

// Moves the palm, and the fingers that aren't grasping a bolt, on by one tick.
pub fn Hand.advance(edit self, down: Fingers, grasping: Fingers, ground: Ground) {
  claim @has_crawled_from(old self, down, grasping, ground)
  claim @falls_if_unsupported(old @palm, grasping, ground)
  claim every i, digit in old @digits { @digits[i].finger == digit.finger }

  var pushes = @palm.support(ground)
  for i, edit digit in @digits {
    invariant if not @palm.touches(ground)
        and not @digits[..i].any(it => is_walking_on(it, grasping, ground)) {
      pushes.is_empty()
    }

    invariant identical(
      pushes,
      @palm.support(ground)
        + (old @digits)[..i].filter_map(it => push_of(it, down, grasping, @palm, ground)),
    )

    if grasping.has(digit.finger) { continue }
    (moved, push) = digit.walked(down.has(digit.finger), @palm, ground)
    digit = moved
    if push is some(it) { pushes.push(it) }
  }

  @palm.advance(pushes)
}

pub fn Hand.close_on(edit self, kind: Kind, center: Vector, grasping: Fingers) {
  claim identical(@palm, old @palm)
  claim every i, digit in old @digits {
    @digits[i].finger == digit.finger
      and (grasping.has(digit.finger) or identical(@digits[i], digit))
  }

  for edit digit in @digits {
    if grasping.has(digit.finger) {
      digit.close_on(center + spot_on(kind, digit.finger).turned(@palm.angle), @palm)
    }
  }
}

// Where a fingertip is from a point, with x running along the hand.
pub fn Hand.offset(self, finger: Finger, from: Vector) -> Vector {
  (@tip(finger) - from).turned(-@palm.angle)
}
