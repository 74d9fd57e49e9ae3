// The rest mats of the Stamping Line, where a hand is set down on a trip. They're only paint.
import ./factory { Stretch }
import ./vector { Vector }

// A palm is over a mat within this distance of its middle. The whole hand is then clear of the
// presses.
pub const mat_reach = 50.0

// Their middles. One is at the stretch's start, and one is in each gap between two presses.
pub const mats: List<Vector> = [
  Stretch.presses.start(), Stretch.presses.point(680.0), Stretch.presses.point(1180.0),
]

// Of two that are equally near, only the earlier counts.
pub spec fn is_nearest_mat(i: Int, x: F64) -> Bool {
  require 0 <= i < mats.size

  distance = (mats[i].x - x).abs()
  every j, other in mats {
    if j < i { distance < (other.x - x).abs() } else { distance <= (other.x - x).abs() }
  }
}

pub proof fn mats_are_in_place() {
  spec left = Stretch.presses.left()
  claim mats.size == 3
  claim mats[0].x == left + 130.0 and mats[1].x == left + 680.0 and mats[2].x == left + 1180.0
}
