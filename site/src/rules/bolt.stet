// One of the missing bolts.
import ./ground { Ground }
import ./palm { Palm, gravity, tick, ticks_a_second }
import ./pinch { Kind }
import ./vector { Vector, xy }

// A bolt that's picked up is drawn in to this place under the knuckles.
const pocket = xy(66.0, 0.0)
const lifting_move = 1.2

// The share of its speed along the ground that a bolt loses in each tick.
const friction = 0.08

// A bolt this near to the ground is lying on it.
const resting_gap = 0.1

// In practice, the bolts of the other stretches are absent.
pub type Place = loose | held | delivered | absent

pub data Bolt { kind: Kind, position: Vector, velocity: Vector = Vector {}, place: Place = :loose }

pub fn Bolt.lying_at(kind: Kind, point: Vector) -> Bolt {
  Bolt { kind, position: point - xy(0.0, kind.radius) }
}

pub fn Bolt.is_in_play(self) -> Bool { @place is :loose | :held }

// Whether it's between the thumb and the fingers, where both can get to it.
pub fn Bolt.is_in_reach(self, palm: Palm) -> Bool {
  local = palm.to_local(@position)
  @is_in_play() and -45.0 < local.x < 100.0 and -30.0 < local.y < 60.0
}

// A bolt that's loose falls or lies as if there were no hand, and one that's delivered stays put.
pub spec fn Bolt.is_carried_only_if_held(self, before: Bolt, ground: Ground) -> Bool {
  alone = if before.place == :loose { before.fallen(ground) } else { before }
  before.place == :held
    or (identical(@position, alone.position) and identical(@velocity, alone.velocity))
}

// Moves it on by a tick, in which the palm went from one pose to another.
pub fn Bolt.advance(edit self, before: Palm, after: Palm, ground: Ground) {
  claim @kind == old @kind and @place == old @place
  claim @is_carried_only_if_held(old self, ground)

  match @place {
    :held => {
      local = before.to_local(@position)
      @position = after.to_world(local + (pocket - local).limited_to(lifting_move))
      @velocity = after.velocity
    }
    :loose => self = @fallen(ground)
    :delivered | :absent => {}
  }
}

// The bolt as it would first meet the ground, if nothing held it from now on.
pub fn Bolt.landed(self, ground: Ground) -> Bolt {
  var bolt = copy self
  for _ in 0..2 * ticks_a_second {
    bolt = bolt.fallen(ground)
    if ground.touches(bolt.position, @kind.radius + resting_gap) { break }
  }

  bolt
}

fn Bolt.fallen(self, ground: Ground) -> Bolt {
  velocity = xy(@velocity.x, @velocity.y + gravity * tick)
  position = ground.expel(@position + velocity * tick, @kind.radius)
  contact = ground.contact(position, @kind.radius + resting_gap)
    else return Bolt { ..self, position, velocity }

  // It lands without bouncing, and its flat sides keep it from rolling.
  motion = velocity - contact.velocity()
  sliding = motion - contact.normal * motion.dot(contact.normal)
  slowing = sliding.limited_to(friction * (sliding.length() + 50.0))
  Bolt { ..self, position, velocity: contact.velocity() + sliding - slowing }
}
