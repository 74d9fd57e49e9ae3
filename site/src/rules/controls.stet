// Which fingers the player is holding down, by the keyboard or by the keys on the screen.
import ./finger { Finger, Fingers, finger_for }

// A pointer keeps the finger that it came down on, wherever it slides to.
data Touch { pointer: Int, finger: Finger }

pub type Controls { keys: Fingers, touches: List<Touch> }

pub fn Controls.new() -> Controls {
  claim every finger: Finger { not result.is_down(finger) }

  Controls { keys: Fingers {}, touches: [] }
}

pub fn Controls.is_down(self, finger: Finger) -> Bool {
  @keys.has(finger) or @touches.any(touch => touch.finger == finger)
}

pub fn Controls.fingers(self) -> Fingers {
  claim every finger: Finger { result.has(finger) == @is_down(finger) }

  Fingers.matching(finger => @is_down(finger))
}

pub fn Controls.is_on_any(self, pointer: Int, fingers: Fingers) -> Bool {
  @touches.any(touch => touch.pointer == pointer and fingers.has(touch.finger))
}

pub fn Controls.set_key(edit self, code: Str, is_down: Bool) {
  // A key moves its own finger, and leaves every other as it was.
  claim every finger: Finger {
    @keys.has(finger) == if code == finger.code { is_down } else { (old @keys).has(finger) }
  }

  claim @touches == old @touches

  moved = finger_for(code) else return
  before = @keys
  @keys = Fingers.matching(finger => if finger == moved { is_down } else { before.has(finger) })
}

// Whether the finger is held by its key, or by any pointer but this one.
spec fn Controls.is_down_without(self, pointer: Int, finger: Finger) -> Bool {
  @keys.has(finger) or any touch in @touches { touch.finger == finger and touch.pointer != pointer }
}

pub spec fn Controls.is_touching(self, pointer: Int, finger: Finger) -> Bool {
  any touch in @touches { touch.pointer == pointer and touch.finger == finger }
}

// This pointer holds just that finger, if any, and no key or other pointer has changed.
pub spec fn Controls.has_moved_only(self, pointer: Int, to: Finger?, before: Controls) -> Bool {
  @keys == before.keys and every any_pointer: Int {
    every finger: Finger {
      @is_touching(any_pointer, finger)
        == if any_pointer == pointer {
          to == finger
        } else {
          before.is_touching(any_pointer, finger)
        }
    }
  }
}

pub fn Controls.touch(edit self, pointer: Int, finger: Finger) {
  claim @is_down(finger)

  // A touch holds its own finger, and leaves what the keys and the other pointers hold.
  claim every other: Finger {
    other == finger or @is_down(other) == (old self).is_down_without(pointer, other)
  }

  claim @has_moved_only(pointer, finger, old self)

  @lift(pointer)
  @touches.push(Touch { pointer, finger })
}

pub fn Controls.lift(edit self, pointer: Int) {
  // A finger stays down just if something else is holding it.
  claim every finger: Finger {
    @is_down(finger) == (old self).is_down_without(pointer, finger)
  }

  claim @has_moved_only(pointer, none, old self)

  @touches.retain(touch => touch.pointer != pointer)
}

test "a finger stays down until its key and every pointer on it have let go" {
  var controls = Controls()
  controls.set_key("KeyD", true)
  controls.touch(7, :middle)
  controls.touch(8, :middle)
  controls.touch(9, :thumb)
  controls.set_key("KeyD", false)
  controls.lift(7)
  expect controls.fingers().list() == [:middle, :thumb]
  controls.lift(8)
  expect controls.fingers().list() == [:thumb]
}

test "a key that belongs to no finger does nothing" {
  var controls = Controls()
  controls.set_key("KeyJ", true)
  expect controls.fingers().count() == 0
}
