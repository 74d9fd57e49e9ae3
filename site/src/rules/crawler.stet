// The hand together with the bolts: picking them up, carrying them, and dropping them.
import ./bolt { Bolt }
import ./events { Events }
import ./finger { Finger, Fingers }
import ./ground { Ground }
import ./hand { Hand, span }
import ./palm { touching_part_touches_whole }
import ./pinch { Pinch, is_touching_side }
import ./vector { Vector }

// A chute takes a loose bolt that comes down within this distance of its middle.
pub const chute_reach = 95.0

// `grasping` has the fingers that have left off walking, to hold a bolt or to reach for one.
pub type Crawler {
  pub readonly hand: Hand,
  pub readonly bolts: [Bolt; 3],
  pub readonly grasping: Fingers,
}
  // A bolt is held only while fingertips touch it on opposite sides.
  claim every bolt in @bolts { is_pinched_if_held(bolt, @hand, @grasping) }

  // It holds one bolt at a time.
  claim @bolts.count(bolt => bolt.place == :held) <= 1

  // The hand has one of each finger, so the tips that pinch are the ones that have left off
  // walking.
  claim @hand.has_each_finger()

spec fn is_pinched_if_held(bolt: Bolt, hand: Hand, grasping: Fingers) -> Bool {
  if bolt.place == :held {
    is_pressed_on(-1.0, bolt, hand, grasping) and is_pressed_on(1.0, bolt, hand, grasping)
  } else {
    true
  }
}

spec fn is_delivered_fairly(bolt: Bolt, before: Bolt, chutes: [Vector]) -> Bool {
  if before.place == :absent { return bolt.place == :absent }
  bolt.place != :absent
    and (bolt.place == :delivered)
      == (before.place == :delivered or (bolt.place != :held and is_in_chute(bolt, chutes)))
}

spec fn is_pressed_on(side: F64, bolt: Bolt, hand: Hand, grasping: Fingers) -> Bool {
  any finger: Finger {
    grasping.has(finger) and is_touching_side(hand.offset(finger, bolt.position), bolt.kind, side)
  }
}

pub fn Crawler.new(hand: Hand, bolts: [Bolt; 3]) -> Crawler {
  require bolts.all(bolt => bolt.place != :held)
  proved require hand.has_each_finger()

  Crawler { hand, bolts, grasping: Fingers {} }
}

// The bolt that's held, or else one that could be picked up.
pub fn Crawler.bolt_at_hand(self) -> Int? {
  @bolts.find_where(bolt => bolt.place == :held)
    else @bolts.find_where(bolt => bolt.is_in_reach(@hand.palm))
}

pub fn Crawler.is_holding(self) -> Bool { @bolts.any(bolt => bolt.place == :held) }

pub fn Crawler.is_at_hand(self, bolt: Bolt) -> Bool {
  bolt.place == :held or bolt.is_in_reach(@hand.palm)
}

// Nothing but crawling has moved the hand in this tick, whatever became of the bolts.
pub spec fn Crawler.has_crawled_from(self, before: Hand, down: Fingers, ground: Ground) -> Bool {
  @hand.has_crawled_from(before, down, @grasping, ground.around(before.palm.position.x, span))
    and @hand.falls_if_unsupported(before.palm, @grasping, ground)
}

// In this tick, a finger has let go if its key has, and only a held bolt has been carried. A bolt
// stays delivered, and gets that way only by lying in a chute.
pub spec fn Crawler.has_handled_bolts_fairly(
  self,
  before: [Bolt; 3],
  down: Fingers,
  ground: Ground,
  chutes: [Vector],
) -> Bool {
  (every finger: Finger {
    if @grasping.has(finger) { down.has(finger) }
  })
    and every i in 0..3 {
      @bolts[i].kind == before[i].kind
        and @bolts[i].is_carried_only_if_held(before[i], ground.around(before[i].position.x, span))
        and is_delivered_fairly(@bolts[i], before[i], chutes)
    }
}

pub fn Crawler.advance(
  edit self,
  down: Fingers,
  ground: Ground,
  chutes: [Vector],
) -> ignorable Events {
  claim @has_crawled_from(old @hand, down, ground)
  claim @has_handled_bolts_fairly(old @bolts, down, ground, chutes)

  at_hand = @bolt_at_hand()
  @grasping = next_grasping(at_hand.map(i => @bolts[i]), @grasping, down)
  before = @hand.palm
  near = ground.around(before.position.x, span)
  @hand.advance(down, @grasping, near)
  proof touching_part_touches_whole(before, near, ground)

  // A palm that touches none of the whole ground touches none of the part that was near.
  prove @hand.falls_if_unsupported(before, @grasping, ground)
  var moved = copy @bolts
  for i in 0..3 {
    moved[i].advance(before, @hand.palm, ground.around(moved[i].position.x, span))
  }

  if at_hand is some(i) { @hand.close_on(moved[i].kind, moved[i].position, @grasping) }
  var events = Events {}
  for i in 0..3 {
    @bolts[i] = settled(moved[i], @hand, if at_hand == i { @grasping } else { Fingers {} }, chutes)
    if @bolts[i].place != moved[i].place {
      if @bolts[i].place == :held { events.picked_up_bolt = true }
      if @bolts[i].place == :delivered { events.delivered_bolt = true }
    }
  }

  events
}

// Putting the thumb on a bolt calls in every finger that's down. Once the bolt is held, a finger
// that leaves it is a leg again, and stays one.
fn next_grasping(at_hand: Bolt?, grasping: Fingers, down: Fingers) -> Fingers {
  bolt = at_hand else return Fingers {}
  if not down.thumb { return Fingers {} }
  if bolt.place != :held { return down }
  Fingers.matching(finger => grasping.has(finger) and down.has(finger))
}

// Works out afresh from the fingertips whether a bolt is held, so that nothing can stick to them.
fn settled(bolt: Bolt, hand: Hand, grasping: Fingers, chutes: [Vector]) -> Bolt {
  claim is_pinched_if_held(result, hand, grasping) and is_delivered_fairly(result, bolt, chutes)
  claim identical(result, Bolt { ..bolt, place: result.place })

  if not bolt.is_in_play() { return bolt }
  pinch = Pinch.felt(bolt.kind, grasping, finger => hand.offset(finger, bolt.position))
  if pinch.can_hold(bolt.kind) { return Bolt { ..bolt, place: :held } }
  Bolt { ..bolt, place: if is_in_chute(bolt, chutes) { :delivered } else { :loose } }
}

fn is_in_chute(bolt: Bolt, chutes: [Vector]) -> Bool {
  chutes.any(chute => is_above(bolt, chute) and bolt.position.y + bolt.kind.radius > chute.y - 2.0)
}

pub fn is_above(bolt: Bolt, chute: Vector) -> Bool {
  (bolt.position.x - chute.x).abs() < chute_reach
}
