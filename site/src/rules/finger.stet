// The five fingers, and the one key that belongs to each.

// They're in the order that a left hand lies on the keyboard. A code names a key by its place, so
// the keys are under the same fingers on any layout.
pub table Finger | code: Str | cap: Str | label: Str {
  little         | "KeyA"    | "A"      | "Little"
  ring           | "KeyS"    | "S"      | "Ring"
  middle         | "KeyD"    | "D"      | "Middle"
  index          | "KeyF"    | "F"      | "Index"
  thumb          | "Space"   | "Space"  | "Thumb"
}

pub fn finger_for(code: Str) -> Finger? {
  // A key gives its own finger and no other, so no two fingers can share one.
  claim every finger: Finger { (result == some(finger)) == (code == finger.code) }

  match code {
    "KeyA" => Finger.little
    "KeyS" => Finger.ring
    "KeyD" => Finger.middle
    "KeyF" => Finger.index
    "Space" => Finger.thumb
    else => none
  }
}

// A set of fingers.
pub data Fingers {
  little: Bool = false,
  ring: Bool = false,
  middle: Bool = false,
  index: Bool = false,
  thumb: Bool = false,
}

pub fn Fingers.matching(is_member: fn(Finger) -> Bool) -> Fingers {
  Fingers {
    little: is_member(:little),
    ring: is_member(:ring),
    middle: is_member(:middle),
    index: is_member(:index),
    thumb: is_member(:thumb),
  }
}

pub fn Fingers.of(fingers: [Finger]) -> Fingers { Fingers.matching(finger => fingers.has(finger)) }

pub fn Fingers.has(self, finger: Finger) -> Bool {
  match finger {
    :little => @little
    :ring => @ring
    :middle => @middle
    :index => @index
    :thumb => @thumb
  }
}

pub fn Fingers.has_all(self, others: Fingers) -> Bool {
  claim result == every finger: Finger { @has(finger) or not others.has(finger) }

  others.without(self).count() == 0
}

pub fn Fingers.without(self, others: Fingers) -> Fingers {
  Fingers.matching(finger => @has(finger) and not others.has(finger))
}

pub fn Fingers.list(self) -> List<Finger> { Finger.all.filter(finger => @has(finger)) }

pub fn Fingers.count(self) -> Int {
  one_if(@little) + one_if(@ring) + one_if(@middle) + one_if(@index) + one_if(@thumb)
}

fn one_if(is_counted: Bool) -> Int {
  if is_counted { 1 } else { 0 }
}

expect Finger.all.map(finger => finger_for(finger.code)) == Finger.all.map(finger => some(finger))
expect finger_for("KeyG") is none

test "a set has just the fingers that it was made of" (fingers: List<Finger>) {
  set = Fingers.of(fingers)
  expect set.list() == Finger.all.filter(finger => fingers.has(finger))
  expect set.count() == Set.of(fingers).size
}
