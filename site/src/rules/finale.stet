// What follows the trip: the arm comes down, takes the hand, and lifts it to wave.
import ./digit { shape_of }
import ./finger { Fingers }
import ./hand { Hand }
import ./palm { tick }
import ./vector { xy }

// The hand stays as it lay on the floor. The picture swings it up along with the arm.
pub data Finale { hand: Hand, ticks: Int = 0 }

// The keys still curl the fingers, now in the air.
pub fn Finale.advance(edit self, down: Fingers) {
  @ticks += 1
  for edit digit in @hand.digits {
    shape = shape_of(digit.finger)
    curled = if digit.finger == :thumb { xy(56.0, 0.0) } else { xy(22.0, 50.0) }
    pose = if down.has(digit.finger) { curled } else { shape.open * 1.06 }
    digit.tip = digit.tip.mix(@hand.palm.to_world(shape.root + pose), 0.07)
    (digit.grasp, digit.is_planted) = (0.0, false)
  }
}

// Each of these eases from 0 to 1 in its turn.
pub fn Finale.reach(self) -> F64 { @progress(0.0, 0.7) }
pub fn Finale.lift(self) -> F64 { @progress(1.1, 2.1) }

pub fn Finale.is_attached(self) -> Bool { @reach() == 1.0 }
pub fn Finale.has_ended(self) -> Bool { @seconds() >= 3.0 }
pub fn Finale.seconds(self) -> F64 { F64(@ticks) * tick }

fn Finale.progress(self, from: F64, to: F64) -> F64 {
  share = ((@seconds() - from) / (to - from)).clamp(0.0, 1.0)
  share * share * (3.0 - 2.0 * share)
}

test "a key still curls only its own finger" {
  var open = Finale { hand: Hand(xy(0.0, 0.0)) }, curled = Finale { hand: Hand(xy(0.0, 0.0)) }
  for _ in 0..100 {
    open.advance(Fingers {})
    curled.advance(Fingers { ring: true })
  }

  moved = curled.hand.digits.filter(digit => digit.tip != open.hand.tip(digit.finger))
  expect moved.map(digit => digit.finger) == [:ring]
}
