// Where the hand and the bolts are put by a retry, a mishap or a lift back to a bolt.
import ./bolt { Bolt }
import ./crawler { Crawler }
import ./factory { Stretch, back_wall, bolt_at_home }
import ./hand { Hand }
import ./mat { is_nearest_mat, mat_reach, mats }
import ./palm { Pad, pad_radius }
import ./vector { Vector, xy }

// A hand that's lying flat needs this much room between its palm's middle and a wall behind it.
const heel_room = pad_radius - Pad.heel.x

pub fn gone_back(crawler: Crawler, stretch: Stretch) -> Crawler {
  [small, medium, large] = crawler.bolts
  hand = set_down(crawler.hand, last_spot_reached(stretch, crawler.hand.palm.position.x))
  Crawler(hand, [put_back(small), put_back(medium), put_back(large)])
}

// Where a hand may be set down, from left to right.
table spots_in(stretch: Stretch) -> List<Vector> {
  :presses => mats
  else     => [stretch.start()]
}

// The last of those that a palm at x has reached, or else the first. The nearest may be ahead, and
// going back never gains ground.
fn last_spot_reached(stretch: Stretch, x: F64) -> Vector {
  claim identical(result, spot_for(x, stretch))

  spots = spots_in(stretch)
  spots.last_where(spot => x >= spot.x - mat_reach) else spots[0]
}

// The floor is level all the way up to a stretch's start, or to a mat. But a hand that's leaning on
// the back wall has no room to lie flat without moving forward, so it's left as it is.
fn set_down(hand: Hand, spot: Vector) -> Hand {
  // The palm ends on its spot or just where it was, which is all that it takes to miss the presses.
  spec before = hand.palm.position.x
  claim identical(result.palm.position.x, if before >= spot.x { spot.x } else { before })

  x = hand.palm.position.x
  if x >= spot.x { return Hand(spot) }
  if x >= back_wall + heel_room { Hand(xy(x, spot.y)) } else { hand }
}

fn put_back(bolt: Bolt) -> Bolt {
  if bolt.is_in_play() { bolt_at_home(bolt.kind) } else { bolt }
}

// The rest of this file says the same again, for the claims. It calls none of the code
// above and writes its figures out, so that one slip can't change both.

// A hand goes back to the stretch's start, or in the Stamping Line to the last mat that it has
// reached.
spec fn spot_for(x: F64, stretch: Stretch) -> Vector {
  // That's the nearest mat, whenever the nearest isn't ahead.
  claim if stretch == :presses and stretch.left() <= x <= stretch.right() {
    every i, mat in mats {
      if is_nearest_mat(i, x) and mat.x <= x { identical(result, mat) }
    }
  }

  if stretch != :presses { return stretch.start() }
  if x >= mats[2].x - 50.0 { mats[2] } else if x >= mats[1].x - 50.0 { mats[1] } else { mats[0] }
}

// A hand that's past its spot is set down there. Any other is laid flat where it is, unless its
// heel, which reaches 72 behind the palm's middle, would then be in the back wall.
pub spec fn is_set_down(hand: Hand, before: Hand, stretch: Stretch) -> Bool {
  x = before.palm.position.x
  spot = spot_for(x, stretch)
  if x >= spot.x {
    identical(hand, Hand(spot))
  } else if x >= back_wall + 72.0 {
    identical(hand, Hand(xy(x, spot.y)))
  } else {
    identical(hand, before)
  }
}

// A bolt that's delivered or absent stays that way, and any other is back where it was found.
pub spec fn are_put_back(bolts: [Bolt; 3], before: [Bolt; 3]) -> Bool {
  every i in 0..3 {
    bolt = before[i]
    identical(
      bolts[i],
      if bolt.place is :delivered | :absent { bolt } else { bolt_at_home(bolt.kind) },
    )
  }
}
