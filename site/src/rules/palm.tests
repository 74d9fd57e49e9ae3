// The claims about the hand take the ground's hold on the palm as given, so it's tested here.
import ./ground { Run, Surface }

// A palm that's near the height at which it would rest, at any tilt and speed.
data Pose { height: u8, tilt: i8, speed: (i8, i8), spin: i8 }

fn Pose.at(self, x: F64) -> Palm {
  Palm {
    position: xy(x, -pad_radius + 4.0 - F64(@height) / 8.0),
    angle: F64(@tilt) / 400.0,
    velocity: xy(F64(@speed.0), F64(@speed.1)) * 3.0,
    spin: F64(@spin) / 40.0,
  }
}

fn level(surface: Surface) -> Ground {
  Ground.traced(xy(-500.0, 0.0), [Run { across: 1000.0, surface }])
}

test "the ground only holds the palm up, and drags it toward the ground's own speed" (
  pose: Pose,
  surface: Surface,
) {
  palm = pose.at(0.0)
  for push in palm.support(level(surface)) {
    sliding = palm.velocity_at(push.at).x - surface.speed
    expect push.force.y <= 0.0 and push.twist == 0.0
    expect push.force.x * sliding <= 1e-6
    expect push.force.x.abs() <= -push.force.y * surface.drag + 1e-6
  }
}

// The floor once pulled such a heel further down.
test "a heel that has sunk past its middle is pushed back out" {
  var palm = Pose { height: 0, tilt: -126, speed: (0, 0), spin: 0 }.at(0.0)
  expect palm.pad(:heel).y > 0.0
  for _ in 0..480 { palm.advance(palm.support(level(:steel))) }
  expect Pad.all.all(pad => palm.pad(pad).y < -pad_radius + 2.0)
}

test "level ground doesn't push sideways on a palm that's keeping pace with it" (
  pose: Pose,
  surface: Surface,
) {
  palm = Palm { ..pose.at(0.0), velocity: xy(surface.speed, 0.0), spin: 0.0 }
  for push in palm.support(level(surface)) { expect push.force.x.abs() < 1e-6 }
}

fn Palm.energy(self) -> F64 {
  (@velocity.dot(@velocity) + inertia * @spin * @spin) / 2.0 - gravity * @position.y
}

test "a palm that's thrown at a floor, a ledge or a slope never gains energy from it" (pose: Pose) {
  middle = each(
    Run { across: 100.0 },
    Run { rise: 30.0 },
    Run { rise: -30.0 },
    Run { across: 200.0, rise: 30.0 },
  )

  ground = Ground.traced(xy(-3000.0, 0.0), [Run { across: 3000.0 }, middle, Run { across: 3000.0 }])
  var palm = pose.at(-20.0)
  palm.position.y -= 60.0
  at_first = palm.energy()
  for _ in 0..480 {
    palm.advance(palm.support(ground))
    expect palm.energy() <= at_first
  }
}
