// The one thing that the player most needs to hear just now.
import ./bolt { Bolt }
import ./crawler { Crawler, chute_reach, is_above }
import ./factory { Stretch, chute_of, chutes, stretch_at, stretch_of }
import ./finger { Finger, Fingers }
import ./game { Game, Mishap }
import ./pinch { Kind }
import ./vector { Vector }

// A bolt goes with the hand for one more tick as it's let go, which can move its landing by less
// than this.
const release_margin = 12.0

pub type Advice =
  | begin
  | cross(Stretch)
  | approach(Kind)
  | pinch(Kind)
  | pinch_again(Fingers)
  | carry(legs: List<Finger>)
  | free_legs(Kind)
  | let_go
  | stop
  | delivered(Kind)
  | overshot(Kind)
  | left_behind(Kind)
  | refused(Kind)
  | recover(Mishap)
  | wave

// It's beyond the far end of the chute in the stretch where it was found, and over no other.
spec fn has_missed(bolt: Bolt) -> Bool {
  not is_above_a_chute(bolt) and any chute in chutes {
    stretch_at(chute.x) == stretch_of(bolt.kind) and chute.x < bolt.position.x
  }
}

// More than the thumb and the fingers that the bolt needs have left off walking.
spec fn has_spare_finger(crawler: Crawler, kind: Kind) -> Bool {
  Finger.all.count(finger => crawler.grasping.has(finger)) > 1 + kind.fingers_needed
}

pub fn advice_for(game: Game) -> Advice {
  // A bolt at hand that has missed its chute is always reported, unless another one is over a
  // chute.
  spec crawler = game.crawler
  claim if game.phase == :crawling
      and (any bolt in crawler.bolts { crawler.is_at_hand(bolt) and has_missed(bolt) })
      and not (any bolt in crawler.bolts { crawler.is_at_hand(bolt) and is_above_a_chute(bolt) }) {
    result is :overshot(_)
  }

  claim if result is :overshot(kind) {
    any bolt in crawler.bolts {
      bolt.kind == kind and crawler.is_at_hand(bolt) and has_missed(bolt)
    }
  }

  // The player is never sent back for a bolt that's over a chute, whichever chute that is.
  claim every bolt in crawler.bolts {
    every chute in chutes {
      not (result == :overshot(bolt.kind) and is_above(bolt, chute))
    }
  }

  // The player is never told to walk on when that would take the bolt off a chute.
  claim if result is :carry(_) | :free_legs(_) {
    any bolt in crawler.bolts {
      bolt.place == :held
        and every chute in chutes { not (chute.x < bolt.position.x and is_above(bolt, chute)) }
    }
  }

  // The player is never told to go on with one leg, or none, while the bolt could spare a finger.
  claim if result is :carry(legs) and legs.size < 2 {
    every bolt in crawler.bolts {
      not (bolt.place == :held and has_spare_finger(crawler, bolt.kind))
    }
  }

  // It asks for more legs only when fewer than two are left, and the bolt can spare a finger.
  claim if result is :free_legs(kind) {
    Finger.all.count(finger => not crawler.grasping.has(finger)) < 2
      and has_spare_finger(crawler, kind)
      and any bolt in crawler.bolts { bolt.place == :held and bolt.kind == kind }
  }

  // A game that's standing still always says which keys it's waiting for.
  claim if game.phase == :poised { result == :pinch_again(crawler.grasping) }
  claim if result is :pinch_again(_) { game.phase == :poised }

  if game.phase is :poised { return :pinch_again(game.crawler.grasping) }
  if game.phase is :waiting { return :begin }
  if game.phase is :joined { return :wave }
  if game.phase is :helpless(mishap, _) { return :recover(mishap) }
  if for_bolt_at_hand(game.crawler) is some(advice) { return advice }
  if game.crawler.bolts.first_where(bolt => bolt.place == :loose and bolt.position.x < game.x())
      is some(bolt) {
    return if game.is_at_dock() { :refused(bolt.kind) } else { :left_behind(bolt.kind) }
  }

  match game.crawler.bolts.first_where(bolt => stretch_of(bolt.kind) == game.stretch()) {
    some(bolt) if bolt.place == :delivered => :delivered(bolt.kind)
    some(bolt) => :approach(bolt.kind)
    none => :cross(game.stretch())
  }
}

fn for_bolt_at_hand(crawler: Crawler) -> Advice? {
  bolt = crawler.bolts[try crawler.bolt_at_hand()]

  // A bolt that's already falling into a chute needs no more help, so it gets this advice too.
  if chutes.any(chute => would_drop_into(bolt, chute)) { return Advice.let_go }
  if not is_above_a_chute(bolt) and overshot_bolt(crawler) is some(kind) {
    return Advice.overshot(kind)
  }

  if bolt.place != :held { return Advice.pinch(bolt.kind) }
  if chutes.any(chute => is_leaving(bolt, chute)) { return Advice.stop }
  legs = Finger.all.filter(finger => not crawler.grasping.has(finger))
  is_finger_spare = crawler.grasping.count() - 1 > bolt.kind.fingers_needed
  if legs.size < 2 and is_finger_spare { Advice.free_legs(bolt.kind) } else { Advice.carry(legs) }
}

// The hand may be holding one bolt as it passes another that it dropped.
fn overshot_bolt(crawler: Crawler) -> Kind? {
  missed = crawler.bolts.filter(
    bolt => crawler.is_at_hand(bolt)
      and chute_of(bolt.kind).x < bolt.position.x
      and not is_above_a_chute(bolt)
  )

  (missed.first_where(bolt => bolt.place == :held) else try missed.first()).kind
}

fn is_above_a_chute(bolt: Bolt) -> Bool { chutes.any(chute => is_above(bolt, chute)) }

fn is_leaving(bolt: Bolt, chute: Vector) -> Bool {
  chute.x < bolt.position.x and is_above(bolt, chute)
}

// Being over a chute isn't enough, since a bolt that's let go keeps the hand's speed.
fn would_drop_into(bolt: Bolt, chute: Vector) -> Bool {
  if not is_above(bolt, chute) { return false }
  miss = (bolt.landed(factory.floor.around(chute.x, 2.0 * chute_reach)).position.x - chute.x).abs()
  miss < chute_reach - if bolt.place == :held { release_margin } else { 0.0 }
}

// The bolt that the player is offered a lift back to.
pub fn Advice.lost_bolt(self) -> Kind? {
  if self is :overshot(kind) | :left_behind(kind) | :refused(kind) { kind } else { none }
}

pub fn Advice.text(self) -> Text {
  match self {
    :begin => "Rest your left hand on A, S, D, F and Space. Hold a key to curl that finger."
    :cross(stretch) => tip_for(stretch)
    :approach(kind) =>
      "Stop with the {kind.label()} under your knuckles. It takes {grip_for(kind)}."
    :pinch(kind) => "Pinch it! Hold down {grip_for(kind)}."
    :pinch_again(fingers) => "Hold {keys_of(fingers)} to carry on."
    :carry([leg]) => "Keep pinching, and hop to the chute on {leg.cap}."
    :carry(legs) =>
      "Keep pinching, and walk to the chute on {legs.map(leg => leg.cap).join(", ")} in turn."
    :free_legs(kind) =>
      "You need more legs. Pinch with just {grip_for(kind)}, and walk on the rest."
    :let_go => "Let go, and the chute will send it to the wrist."
    :stop => "You're at the far end of the chute. Stop, and then let go."
    :delivered(kind) => "The {kind.label()} is delivered. Crawl on!"
    :overshot(kind) => "You've carried the {kind.label()} past its chute."
    :left_behind(kind) => "The {kind.label()} is behind you. Space backs up."
    :refused(kind) => "The wrist won't take you without the {kind.label()}."
    :recover(:flattened) => "Flattened! Wait until a press has risen, and then dash."
    :recover(:overturned) => "Over you go! Try this stretch again."
    :wave => "You're back on. Give us a wave!"
  }
}

// A pinch has at least two keys. Space is named first, and then the rest from left to right.
fn keys_of(pinch: Fingers) -> Text {
  caps = pinch.list().sorted_by(finger => finger != :thumb).map(finger => finger.cap)
  "{caps[..caps.size - 1].join(", ")} and {caps[caps.size - 1]}"
}

table grip_for(kind: Kind) -> Str {
  :small  => "Space and one finger"
  :medium => "Space and two fingers"
  :large  => "Space and three fingers"
}

table tip_for(stretch: Stretch) -> Str {
  :crates  => "Hook over each ledge, and heave: more fingers at once, held for longer."
  :spill   => "Nothing grips on oil. Hold each key until its finger hooks in a slot and pulls."
  :presses => "A red lamp means that a press is about to fall. Rest between them."
  else     => "Hold A, S, D or F to pull, and let go to reach again. Try taking turns."
}
