// The trip, and the attempt that's played in its place during practice.
import ./attempt { Attempt }
import ./controls { Controls }
import ./events { Events }
import ./factory { Stretch }
import ./finger { Finger, Fingers }
import ./game { Game }

pub type Session { pub readonly trip: Game, pub readonly attempt: Attempt? }

pub fn Session.new() -> Session { Session { trip: Game(), attempt: none } }

// The one that's being played.
pub fn Session.game(self) -> read Game {
  if @attempt is some(attempt) { attempt.game } else { @trip }
}

// Practice never changes the trip, and doesn't begin, end or move to another stretch by itself.
spec fn Session.keeps_apart(self, before: Session) -> Bool {
  @attempt?.stretch == before.attempt?.stretch
    and (before.attempt is none or identical(@trip, before.trip))
}

spec fn Session.is_fresh_if_practicing(self) -> Bool {
  if @attempt is some(attempt) { identical(attempt, Attempt(attempt.stretch)) } else { true }
}

pub fn Session.practice(edit self, stretch: Stretch) {
  claim identical(@trip, old @trip) and @attempt?.stretch == stretch and @is_fresh_if_practicing()

  @attempt = Attempt(stretch)
}

pub fn Session.leave_practice(edit self) {
  claim identical(@trip, old @trip) and @attempt is none

  @attempt = none
}

pub fn Session.advance(edit self, down: Fingers) -> ignorable Events {
  claim @keeps_apart(old self)

  if edit @attempt is some(attempt) { attempt.advance(down) } else { @trip.advance(down) }
}

pub fn Session.wait_for_pinch(edit self) {
  claim @keeps_apart(old self)

  if edit @attempt is some(attempt) { attempt.wait_for_pinch() } else { @trip.wait_for_pinch() }
}

// The device has taken a touch away, as it does for an incoming call.
pub fn Session.interrupt(edit self, edit controls: Controls, pointer: Int) {
  claim @keeps_apart(old self) and controls.has_moved_only(pointer, none, old controls)

  // A game that goes on with a bolt has lost none of the keys that were pinching it.
  spec before = (old self).game()
  spec is_carrying =
    before.phase == :crawling and before.crawler.is_holding() and not old @has_result()
  claim if is_carrying and @game().phase != :poised {
    every finger in before.crawler.grasping.list() {
      controls.is_down(finger) == (old controls).is_down(finger)
    }
  }

  // It waits just if that touch was pinching a held bolt, and the hand and the bolts don't move.
  spec was_pinching = any finger: Finger {
    before.crawler.grasping.has(finger) and (old controls).is_touching(pointer, finger)
  }

  claim if is_carrying and was_pinching {
    @game().phase == :poised and identical(@game().crawler, before.crawler)
  } else {
    identical(self, old self)
  }

  if controls.is_on_any(pointer, @game().crawler.grasping) { @wait_for_pinch() }
  controls.lift(pointer)
}

pub fn Session.has_result(self) -> Bool { @attempt?.has_ended() else false }
pub fn Session.can_retry(self) -> Bool { @attempt is not none or @trip.is_under_way() }

pub fn Session.go_back_to(edit self, stretch: Stretch) {
  claim @keeps_apart(old self) and @is_fresh_if_practicing()

  if @attempt is none { @trip.go_back_to(stretch) } else { @start_over() }
}

pub fn Session.start_over(edit self) {
  claim @keeps_apart(old self) and @is_fresh_if_practicing()

  if @attempt?.stretch is some(stretch) { @practice(stretch) } else { @trip = Game() }
}
