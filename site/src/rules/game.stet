// One trip across the factory, from the workbench to the wrist, or one stretch of it for practice.
import ./chart { Chart, Charts }
import ./crawler { Crawler }
import ./events { Events }
import ./factory { Stretch, stretch_at, stretch_of }
import ./finger { Fingers }
import ./going_back { are_put_back, gone_back, is_set_down }
import ./pinch { Kind }
import ./press { presses }
import ./setting_out { set_out_for, set_out_for_trip }
import ./track { Track }

// The hand is helpless for this many ticks after a mishap, and is then set down again.
const mishap_ticks = 260

// Past this tilt, in radians, the hand is on its back.
const steepest_tilt = 1.8

pub type Mishap = flattened | overturned

// A poised game has a bolt in hand, and stands still until the keys that pinched it are down again.
pub type Phase = waiting | crawling | poised | helpless(Mishap, until: Int) | joined

// `age` counts every tick since the factory was switched on.
pub type Game {
  pub readonly crawler: Crawler,
  pub readonly phase: Phase,
  pub readonly age: Int,
  pub readonly practiced: Stretch? = none,
  charts: Charts = Charts(),
}
  // The wrist never takes a hand while a bolt is missing.
  claim if @phase == :joined { @crawler.bolts.all(bolt => bolt.place == :delivered) }

  // It never waits for a pinch unless there's a bolt to keep.
  claim if @phase == :poised { @crawler.is_holding() }

  // Its bolts are always the three on the robot's list.
  claim every i in 0..3 { Int(@crawler.bolts[i].kind) == i }

  // A trip has all of them, and practice has only its stretch's own.
  claim every bolt in @crawler.bolts {
    (bolt.place == :absent) == (@practiced is some(stretch) and stretch != stretch_of(bolt.kind))
  }

pub fn Game.new() -> Game {
  // Each of the listed bolts is in the factory, and none starts out delivered.
  claim every kind: Kind {
    result.crawler.bolts.any(bolt => bolt.kind == kind and bolt.place == :loose)
  }

  Game { crawler: set_out_for_trip(), phase: :waiting, age: 0 }
}

pub fn Game.practicing(stretch: Stretch) -> Game {
  Game { crawler: set_out_for(stretch), phase: :waiting, age: 0, practiced: stretch }
}

// Practice is all one stretch, wherever the hand wanders.
pub fn Game.stretch(self) -> Stretch { @practiced else stretch_at(@x()) }

pub fn Game.x(self) -> F64 { @crawler.hand.palm.position.x }
pub fn Game.is_at_dock(self) -> Bool { @x() >= factory.dock.x }
pub fn Game.has_every_bolt(self) -> Bool { @crawler.bolts.all(bolt => bolt.place == :delivered) }

pub fn Game.is_under_way(self) -> Bool { @phase is :crawling | :poised | :helpless(_, _) }

pub fn Game.chart(self, stretch: Stretch) -> Chart { @charts.get(stretch) }
pub fn Game.track(self, stretch: Stretch) -> Track { @chart(stretch).track }

// The clock runs from the first key until the wrist takes the hand, mishaps included.
pub fn Game.ticks(self) -> Int { @charts.ticks() }

// Keeps a bolt that's in hand from falling, when the keys are let go and the player didn't do it.
pub fn Game.wait_for_pinch(edit self) {
  spec has_bolt = any bolt in (old @crawler).bolts { bolt.place == :held }
  claim (@phase == :poised) == (old @phase is :crawling | :poised and has_bolt)
  claim identical(self, old self) or identical(self, Game { ..old self, phase: :poised })

  if @phase == :crawling and @crawler.is_holding() { @phase = :poised }
}

// The hand and the bolts after one more tick of crawling in the factory.
pub fn crawled(crawler: Crawler, down: Fingers) -> Crawler {
  var next = copy crawler
  next.advance(down, factory.floor, factory.chutes)
  next
}

pub fn Game.advance(edit self, down: Fingers) -> ignorable Events {
  // A poised game doesn't change at all until every pinching key is down, and then it crawls on.
  spec is_pinched_again = old @phase == :poised and down.has_all((old @crawler).grasping)
  spec phase = if is_pinched_again { Phase.crawling } else { old @phase }
  claim if phase == :poised {
    identical(self, old self)
  } else {
    @phase != :poised and @age == old @age + 1
  }

  // The hand moves only by crawling on the factory's floor, or by being set down after a mishap.
  spec hand = (old @crawler).hand
  claim match phase {
    :crawling => @crawler.has_crawled_from(hand, down, factory.floor)
    :helpless(_, until) if @age >= until => @phase == :crawling
      and is_set_down(@crawler.hand, hand, (old self).stretch())
      and are_put_back(@crawler.bolts, (old @crawler).bolts)
    else => identical(@crawler, old @crawler)
  }

  claim if phase != :crawling { not @x() > (old self).x() }

  // What a tick of crawling does depends on its keys alone, on a trip and in practice. Those keys
  // go into the chart of the stretch that the hand is then in.
  claim if phase == :crawling {
    (track, before) = (@track(@stretch()), (old self).track(@stretch()))
    identical(@crawler, crawled(old @crawler, down))
      and track.ticks == before.ticks + 1
      and track.down_at(before.ticks) == down
  }

  // A bolt is carried or delivered only while the hand is crawling, and stays delivered.
  spec bolts = (old @crawler).bolts
  claim if phase == :crawling {
    @crawler.has_handled_bolts_fairly(bolts, down, factory.floor, factory.chutes)
  } else {
    every i in 0..3 {
      (@crawler.bolts[i].place == :delivered) == (bolts[i].place == :delivered)
    }
  }

  // The wrist takes the hand just when it has come to the dock with every bolt delivered.
  claim if phase == :crawling { (@phase == :joined) == (@is_at_dock() and @has_every_bolt()) }
  claim if phase != :crawling { (@phase == :joined) == (old @phase == :joined) }

  // Short of that, the hand is flattened just when a press falls on it, whichever press that is.
  claim if phase == :crawling and @phase != :joined {
    (@phase is :helpless(:flattened, _))
      == any press in presses { press.flattens(@crawler.hand, @age) }
  }

  // Otherwise it's overturned just when it tilts too far. The figure is written out, so that a slip
  // in `steepest_tilt` can't change the claim too.
  claim if phase == :crawling and @phase is not :joined | :helpless(:flattened, _) {
    (@phase is :helpless(:overturned, _))
      == (@crawler.hand.palm.angle > 1.8 or @crawler.hand.palm.angle < -1.8)
  }

  if @phase == :poised and not down.has_all(@crawler.grasping) { return Events {} }
  @age += 1
  var events = Events {}
  match @phase {
    :waiting => if down.count() > 0 { @phase = :crawling }
    :crawling | :poised => {
      @phase = :crawling
      events = @crawler.advance(down, factory.floor, factory.chutes)
      @charts.add_tick(@stretch(), down, @crawler.grasping)
      if @is_at_dock() and @has_every_bolt() {
        @phase = :joined
        events.joined_wrist = true
      } else if @mishap() is some(mishap) {
        @phase = :helpless(mishap, @age + mishap_ticks)
      }
    }
    :helpless(_, until) => {
      @charts.add_tick(@stretch(), Fingers {}, @crawler.grasping)
      if @age >= until { @go_back_to(@stretch()) }
    }
    :joined => {}
  }

  events.landed_presses = presses.filter(press => press.lands(@age))
  events
}

fn Game.mishap(self) -> Mishap? {
  if presses.any(press => press.flattens(@crawler.hand, @age)) { return Mishap.flattened }
  if @crawler.hand.palm.angle.abs() > steepest_tilt { Mishap.overturned } else { none }
}

// Sets the hand down in a stretch that it has reached, and puts any bolt that hasn't been delivered
// back where it was found.
pub fn Game.go_back_to(edit self, stretch: Stretch) {
  // Going back never gains any ground.
  claim not @x() > (old self).x()

  spec is_allowed = (old self).is_under_way() and Int(stretch) <= Int((old self).stretch())
  claim if is_allowed {
    @phase == :crawling
      and is_set_down(@crawler.hand, (old @crawler).hand, stretch)
      and are_put_back(@crawler.bolts, (old @crawler).bolts)
  } else {
    identical(self, old self)
  }

  // It never leaves the hand under a press. An open hand is clear of one when its palm is 240 short
  // of the anvil, or 140 past it.
  claim if is_allowed and stretch == :presses {
    every press in presses { not press.anvil.x - 240.0 < @x() < press.anvil.x + 140.0 }
  }

  claim every i in 0..3 {
    (@crawler.bolts[i].place == :delivered) == ((old @crawler).bolts[i].place == :delivered)
  }

  if not @is_under_way() or Int(stretch) > Int(@stretch()) { return }
  @crawler = gone_back(@crawler, stretch)
  @phase = :crawling
}
