// The claims say when a fingertip may push. How hard, and which way, is tested here.
import ./finger { Fingers }
import ./ground { Run, Surface }
import ./hand { Hand }
import ./player { walking_keys }

// A floor that runs up to a high wall, which is where an open finger meets the ground.
fn corner_of(surface: Surface) -> Ground {
  Ground.traced(xy(-3000.0, 0.0), [
    Run { across: 3180.0, surface },
    Run { rise: 300.0, surface },
    Run { across: 3000.0, surface },
  ])
}

// Every push that a fingertip gives while these keys are played, with whether its key was down and
// the palm that it acted on. The hand starts out reared up, since that's when a finger levers it.
fn pushes_on(ground: Ground, moves: [(Fingers, u8)]) -> List<(Bool, Push, Palm)> {
  var hand = Hand(xy(0.0, -30.0)), pushes = List<(Bool, Push, Palm)>()
  hand.palm.angle = -0.6
  for turn, (keys, ticks) in moves {
    down = walking_keys(keys, turn + 1)
    for _ in 0..80 - Int(ticks) / 4 {
      for digit in hand.digits {
        is_down = down.has(digit.finger)
        if digit.walked(is_down, hand.palm, ground).1 is some(push) {
          pushes.push((is_down, push, hand.palm))
        }
      }

      hand.advance(down, Fingers {}, ground)
    }
  }

  pushes
}

test "a finger that's let go only brushes the ground, and never holds on to it" (
  surface: Surface,
  moves: [(Fingers, u8); 8],
) {
  ground = corner_of(surface)
  for (is_down, push, _) in pushes_on(ground, moves) {
    if is_down { continue }
    contact = ground.contact(push.at, touch_radius) else panic("it pushed on nothing")
    expect push.force.dot(contact.normal) > 0.0 and push.twist == 0.0
    expect push.force.length() < palm.gravity / 10.0
  }
}

test "no finger drives the hand with twice its weight, and none can lever it on oil" (
  surface: Surface,
  moves: [(Fingers, u8); 8],
) {
  for (_, push, pushed) in pushes_on(corner_of(surface), moves) {
    // A finger may brake harder than this, since it resists in proportion to the palm's speed.
    heading = (pushed.velocity_at(push.at) - xy(surface.speed, 0.0)).with_length(1.0)
    expect push.force.dot(heading) < 2.0 * palm.gravity
    expect push.force.cross(heading).abs() < 2.0 * palm.gravity
    expect surface != :oil or push.twist == 0.0
  }
}
