// The rest mats of the Stamping Line, where a hand is set down on a trip. They're only paint.
import ./factory { Stretch }
import ./vector { Vector }

// A palm is over a mat within this distance of its middle. The whole hand is then clear of the
// presses.
pub const mat_reach = 50.0

// Their middles. One is at the stretch's start, and one is in each gap between two presses.
pub const mats: List<Vector> = [
  Stretch.presses.start(), Stretch.presses.point(680.0), Stretch.presses.point(1180.0),
]

// The mat for a palm that's this far across the factory. That's the nearest one, unless the palm
// hasn't reached it yet, since going back never gains ground.
pub fn mat_for(x: F64) -> Vector { mats.last_where(mat => x >= mat.x - mat_reach) else mats[0] }
