// The palm is a rigid body that has all of the hand's weight, and no power of its own. Forces are
// given for a mass of 1.
import ./ground { Contact, Ground }
import ./vector { Vector, xy }

pub const ticks_a_second = 240
pub const tick = 1.0 / F64(ticks_a_second)
pub const gravity = 1400.0

const inertia = 3200.0
const stiffness = 1200.0
const damping = 45.0

// Friction builds up with speed this steeply, until it reaches its limit.
const stickiness = 90.0
const steel_friction = 0.1

// The palm's outline is three round pads, and the straight bones between them. The ball has a
// rubber sole, so it's a brake whenever no finger is holding the front of the palm up.
pub const pad_radius = 20.0

pub table Pad | x: F64 | y: F64 | friction: F64 {
  heel        | -52.0  | 0.0    | 0.25
  ball        | 8.0    | 0.0    | 0.8
  knuckles    | 48.0   | -28.0  | 0.16
}

// Something that acts on the palm from outside, at a place in the world.
pub data Push { at: Vector, force: Vector, twist: F64 = 0.0 }

pub data Palm { position: Vector, angle: F64 = 0.0, velocity: Vector = Vector {}, spin: F64 = 0.0 }

pub fn Palm.to_world(self, local: Vector) -> Vector { @position + local.turned(@angle) }
pub fn Palm.to_local(self, point: Vector) -> Vector { (point - @position).turned(-@angle) }
pub fn Palm.pad(self, pad: Pad) -> Vector { @to_world(xy(pad.x, pad.y)) }

pub fn Palm.velocity_at(self, point: Vector) -> Vector {
  @velocity + (point - @position).quarter_turned() * @spin
}

// The palm a tick later, if nothing but gravity acts on it.
pub fn Palm.falling(self) -> Palm {
  claim identical(result.velocity.x, @velocity.x) and identical(result.spin, @spin)

  velocity = xy(@velocity.x, @velocity.y + gravity * tick)
  Palm {
    position: @position + velocity * tick,
    angle: @angle + @spin * tick,
    velocity,
    spin: @spin,
  }
}

// Newton's law: each push changes the palm's speed and spin, by its force and its leverage.
pub spec fn Palm.pushed_by(self, pushes: [Push]) -> Palm {
  push = pushes.last() else return self
  palm = @pushed_by(pushes[..pushes.size - 1])
  leverage = (push.at - palm.position).cross(push.force) + push.twist
  Palm {
    ..palm,
    velocity: palm.velocity + push.force * tick,
    spin: palm.spin + leverage / inertia * tick,
  }
}

pub fn Palm.advance(edit self, pushes: [Push]) {
  claim identical(self, (old self).pushed_by(pushes).falling())
  claim if pushes.is_empty() { identical(self, (old self).falling()) }

  for i, push in pushes {
    invariant identical(self, (old self).pushed_by(pushes[..i]))

    @velocity += push.force * tick
    @spin += ((push.at - @position).cross(push.force) + push.twist) / inertia * tick
  }

  self = @falling()
}

pub spec fn Palm.touches(self, ground: Ground) -> Bool {
  (any pad: Pad { ground.touches(@pad(pad), pad_radius) })
    or @bone_touches(:heel, :ball, ground)
    or @bone_touches(:ball, :knuckles, ground)
}

spec fn Palm.bone_touches(self, back: Pad, front: Pad, ground: Ground) -> Bool {
  ground.edges.any(
    edge => (edge.from.nearest_on(@pad(back), @pad(front)) - edge.from).length() < pad_radius
  )
}

pub proof fn touching_part_touches_whole(palm: Palm, part: Ground, whole: Ground) {
  require part.is_part_of(whole)

  claim if palm.touches(part) { palm.touches(whole) }
}

// How the ground holds the palm up, and drags on it.
pub fn Palm.support(self, ground: Ground) -> List<Push> {
  claim if not @touches(ground) { result.is_empty() }

  @support_of_pad(:heel, ground)
    + @support_of_pad(:ball, ground)
    + @support_of_pad(:knuckles, ground)
    + @support_of_bone(:heel, :ball, ground)
    + @support_of_bone(:ball, :knuckles, ground)
}

fn Palm.support_of_pad(self, pad: Pad, ground: Ground) -> List<Push> {
  center = @pad(pad)
  var pushes = List<Push>()
  for edge in ground.edges {
    if edge.distance_to(center) < pad_radius {
      met = edge.contact(center, pad_radius)
      contact = if ground.buries(center) { met.from_inside(pad_radius) } else { met }
      is_on_sole = contact.normal.turned(-@angle).y < -0.95
      pushes.push(
        @reaction(center, contact, if is_on_sole { pad.friction } else { steel_friction })
      )
    }
  }

  pushes
}

// A corner of the ground can come between two pads, as when the palm slides over a ledge.
fn Palm.support_of_bone(self, back: Pad, front: Pad, ground: Ground) -> List<Push> {
  (from, to) = (@pad(back), @pad(front))
  var pushes = List<Push>()
  for edge in ground.edges {
    center = edge.from.nearest_on(from, to)
    away = center - edge.from
    if away.length() < pad_radius {
      normal = away.with_length(1.0)
      contact = Contact { normal, depth: pad_radius - away.length(), surface: edge.surface }
      pushes.push(@reaction(center, contact, steel_friction))
    }
  }

  pushes
}

fn Palm.reaction(self, center: Vector, contact: Contact, friction: F64) -> Push {
  at = center - contact.normal * pad_radius
  motion = @velocity_at(at) - contact.velocity()
  along = contact.normal.quarter_turned()
  pressure = max(0.0, stiffness * contact.depth - damping * motion.dot(contact.normal))
  limit = pressure * friction * contact.surface.drag
  Push {
    at,
    force: contact.normal * pressure
      - along * (stickiness * motion.dot(along)).clamp(-limit, limit),
  }
}
