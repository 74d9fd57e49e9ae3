// The trip, and the attempt that's played in its place during practice.
import ./attempt { Attempt }
import ./factory { Stretch }
import ./finger { Fingers }
import ./game { Game }

pub type Session { pub readonly trip: Game, pub readonly attempt: Attempt? }

pub fn Session.new() -> Session { Session { trip: Game(), attempt: none } }

// The one that's being played.
pub fn Session.game(self) -> read Game {
  if @attempt is some(attempt) { attempt.game } else { @trip }
}

// Practice never changes the trip, and doesn't begin, end or move to another stretch by itself.
spec fn Session.keeps_apart(self, before: Session) -> Bool {
  @attempt?.stretch == before.attempt?.stretch
    and (before.attempt is none or identical(@trip, before.trip))
}

spec fn Session.is_fresh_if_practicing(self) -> Bool {
  if @attempt is some(attempt) { identical(attempt, Attempt(attempt.stretch)) } else { true }
}

pub fn Session.practice(edit self, stretch: Stretch) {
  claim identical(@trip, old @trip) and @attempt?.stretch == stretch and @is_fresh_if_practicing()

  @attempt = Attempt(stretch)
}

pub fn Session.leave_practice(edit self) {
  claim identical(@trip, old @trip) and @attempt is none

  @attempt = none
}

pub fn Session.advance(edit self, down: Fingers) {
  claim @keeps_apart(old self)

  if edit @attempt is some(attempt) { attempt.advance(down) } else { @trip.advance(down) }
}

pub fn Session.wait_for_pinch(edit self) {
  claim @keeps_apart(old self)

  if edit @attempt is some(attempt) { attempt.wait_for_pinch() } else { @trip.wait_for_pinch() }
}

pub fn Session.has_result(self) -> Bool { @attempt?.is_over() else false }
pub fn Session.can_retry(self) -> Bool { @attempt is not none or @trip.is_under_way() }

pub fn Session.go_back_to(edit self, stretch: Stretch) {
  claim @keeps_apart(old self) and @is_fresh_if_practicing()

  if @attempt is none { @trip.go_back_to(stretch) } else { @start_over() }
}

pub fn Session.start_over(edit self) {
  claim @keeps_apart(old self) and @is_fresh_if_practicing()

  if @attempt?.stretch is some(stretch) { @practice(stretch) } else { @trip = Game() }
}
