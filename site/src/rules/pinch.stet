// What it takes to hold a bolt.
import ./finger { Finger, Fingers }
import ./vector { Vector, xy }

pub const tip_radius = 7.0

// The robot's list of missing bolts. A heavier one needs more fingers against the thumb.
pub table Kind | title: Str    | fingers_needed: Int | radius: F64 {
  small        | "Small bolt"  | 1                   | 10.0
  medium       | "Medium bolt" | 2                   | 13.0
  large        | "Large bolt"  | 3                   | 16.0
}

pub fn Kind.label(self) -> Text { @title.lower_ascii() }

// The fingertips that touch a bolt, on the side toward the heel and on the side away from it.
pub data Pinch { behind: Fingers, ahead: Fingers }

// `offset_of` says where a fingertip is from the bolt's middle, with x running along the hand.
pub fn Pinch.felt(kind: Kind, fingers: Fingers, offset_of: fn(Finger) -> Vector) -> Pinch {
  Pinch {
    behind: Fingers.matching(it => fingers.has(it) and is_touching_side(offset_of(it), kind, -1.0)),
    ahead: Fingers.matching(it => fingers.has(it) and is_touching_side(offset_of(it), kind, 1.0)),
  }
}

// A tip on top of the bolt, or under it, is on neither side.
pub fn is_touching_side(offset: Vector, kind: Kind, side: F64) -> Bool {
  offset.length() <= kind.radius + tip_radius + 1.0 and offset.x * side >= kind.radius
}

// No tip counts on both sides, so a pinch always takes two fingers.
pub proof fn sides_are_opposed(offset: Vector, kind: Kind) {
  claim if is_touching_side(offset, kind, -1.0) { offset.x < 0.0 }
  claim if is_touching_side(offset, kind, 1.0) { offset.x > 0.0 }
}

// No tip holds a bolt from a distance: the gap between the two is 1 at most.
pub proof fn touching_is_near(offset: Vector, kind: Kind, side: F64) {
  claim if is_touching_side(offset, kind, side) {
    offset.length() - kind.radius - tip_radius <= 1.0
  }
}

pub fn Pinch.can_hold(self, kind: Kind) -> Bool {
  // However many fingers are on one side, they hold nothing without one on the other.
  claim if result {
    any finger: Finger { @behind.has(finger) }
  }

  claim if result {
    any finger: Finger { @ahead.has(finger) }
  }

  @behind.count() >= 1 and @ahead.count() >= kind.fingers_needed
}

// Where a fingertip goes to pinch a bolt. The fingers fan out a little, so that each can be seen.
pub fn spot_on(kind: Kind, finger: Finger) -> Vector {
  reach = kind.radius + tip_radius - 1.0
  match finger {
    :thumb => xy(-reach, 0.0)
    else => xy(reach, 0.0).turned((F64(Int(finger)) - 2.0) * 0.3)
  }
}
