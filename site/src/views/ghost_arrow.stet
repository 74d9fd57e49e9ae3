// The arrow at the picture's edge, which points to a ghost that's out of view.
import browser
import icons { Icon }
import ../rules/hand { Hand }
import ../rules/vector { Vector, xy }
import ./depth { in_lane }
import ./stage { always_seen }

// How far the arrow's middle is from the edge, in pixels.
const inset = 28.0

// The camera is the middle of the picture, which shows `seen` to either side, above and below.
fn is_in_view(hand: Hand, camera: Vector, seen: Vector) -> Bool {
  cuff = in_lane(hand.palm.to_world(xy(-80.0, 0.0)), 1.0)
  knuckles = in_lane(hand.palm.to_world(xy(48.0, -45.0)), 3.0)
  ([cuff, knuckles] + hand.digits.map(digit => digit.tip)).any(
    point => (point.x - camera.x).abs() < seen.x and (point.y - camera.y).abs() < seen.y
  )
}

// Where the arrow goes, in pixels from the middle of a picture of this size, and how it's turned.
fn arrow_to(hand: Hand, camera: Vector, size: Vector) -> (Vector, F64)? {
  half = size * 0.5
  if half.x <= inset or half.y <= inset { return none }
  scale = min(half.x / always_seen.x, half.y / always_seen.y)
  if is_in_view(hand, camera, half * (1.0 / scale)) { return none }
  target = (hand.palm.position - camera) * scale
  point = xy(
    target.x.clamp(inset - half.x, half.x - inset),
    target.y.clamp(inset - half.y, half.y - inset),
  )

  (point, (target - point).angle())
}

// The picture needn't be measured while the ghost is in the part that every window shows.
pub view GhostArrow(hand: Hand, camera: Vector) {
  if not is_in_view(hand, camera, always_seen) { <MeasuredArrow hand={hand} camera={camera}/> }
}

view MeasuredArrow(hand: Hand, camera: Vector) {
  var size = Vector {}

  fn measure(frame: HTMLElement) {
    ResizeObserver(_ => @size = xy(F64(frame.client_width), F64(frame.client_height)))
      .observe(frame)
  }

  <div class="frame" on.mount={measure(element)}>
    if arrow_to(hand, camera, @size) is some((point, angle)) {
      <span
        class="arrow"
        role="img"
        aria-label={if point.x > 0.0 { "The ghost is ahead" } else { "The ghost is behind" }}
        style.translate="{point.x.round()}px {point.y.round()}px"
        style.rotate="{angle.to_degrees().round()}deg"
      >
        <Icon name={icons.arrow_right}/>
      </span>
    }
  </div>
}

// The arrow's place and its angle in degrees, for a ghost whose palm is this far from the camera.
fn arrow_for(offset: Vector, size: Vector) -> List<F64> {
  hand = Hand(xy(5000.0, 0.0))
  (point, angle) = arrow_to(hand, hand.palm.position - offset, size) else return []
  [point.x, point.y, angle.to_degrees().round()]
}

test "a wider picture shows more, and the arrow is on the side where the ghost is" {
  (narrow, wide) = (xy(310.0, 600.0), xy(1240.0, 480.0))
  expect arrow_for(xy(380.0, 100.0), narrow) == []
  expect arrow_for(xy(420.0, 100.0), narrow) == [127.0, 50.0, 0.0]
  expect arrow_for(xy(-440.0, 100.0), narrow) == []
  expect arrow_for(xy(-500.0, 100.0), narrow) == [-127.0, 50.0, 180.0]
  expect arrow_for(xy(690.0, 100.0), wide) == []
  expect arrow_for(xy(730.0, 100.0), wide) == [592.0, 100.0, 0.0]
  expect arrow_for(xy(500.0, 330.0), wide) == [500.0, 212.0, 90.0]
  expect arrow_for(xy(730.0, 100.0), Vector {}) == []
}
