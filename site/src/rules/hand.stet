// The whole hand: a palm, and five fingers that are its only way to move.
import ./digit { Digit, touch_radius }
import ./finger { Finger, Fingers }
import ./ground { Ground }
import ./palm { Palm, pad_radius }
import ./vector { Vector, xy }

// No part of the hand is further than this from the middle of its palm.
pub const span = 220.0

pub data Hand { palm: Palm, digits: List<Digit> }

// An open hand that lies on level ground at this point.
pub fn Hand.new(point: Vector) -> Hand {
  palm = Palm { position: point - xy(0.0, pad_radius) }
  Hand { palm, digits: Finger.all.map(finger => Digit(finger, palm)) }
}

pub fn Hand.advance(edit self, down: Fingers, ground: Ground) {
  // The hand moves itself only by pushing or pulling on something. While no part of it touches the
  // ground, it just falls, whatever its fingers do.
  claim if not (old @palm).touches(ground)
      and @digits.all(digit => not ground.touches(digit.tip, touch_radius)) {
    identical(@palm, (old @palm).falling())
  }

  var pushes = @palm.support(ground)
  for i, edit digit in @digits {
    invariant if not @palm.touches(ground)
        and @digits[..i].all(done => not ground.touches(done.tip, touch_radius)) {
      pushes.is_empty()
    }

    if digit.walk(down.has(digit.finger), @palm, ground) is some(push) { pushes.push(push) }
  }

  @palm.advance(pushes)
}
