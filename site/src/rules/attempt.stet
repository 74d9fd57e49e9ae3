// One try at a stretch, in practice. It's a game that waits to begin, and ends at a line.
import ./factory { Stretch }
import ./finger { Fingers }
import ./game { Game }
import ./pinch { Kind }
import ./track { Track }

pub type Attempt { pub readonly stretch: Stretch, pub readonly game: Game }
  claim @game.practiced == @stretch

  // The wrist never takes the hand.
  claim @game.phase != :joined

pub fn Attempt.new(stretch: Stretch) -> Attempt {
  Attempt { stretch, game: Game.practicing(stretch) }
}

pub fn Attempt.track(self) -> Track { @game.track(@stretch) }
pub fn Attempt.is_over(self) -> Bool { @game.x() >= @stretch.line() }

// The stretch's own bolt, until that's delivered.
pub fn Attempt.missing_bolt(self) -> Kind? {
  @game.crawler.bolts.first_where(bolt => bolt.is_in_play())?.kind
}

pub fn Attempt.wait_for_pinch(edit self) {
  if not @is_over() { @game.wait_for_pinch() }
}

pub fn Attempt.advance(edit self, down: Fingers) {
  // The factory waits too, so that every attempt meets the belt and the presses at the same point.
  if @is_over() or (@game.phase == :waiting and down.count() == 0) { return }
  if @game.phase is :helpless(_, until) and @game.age + 1 >= until {
    self = Attempt(@stretch)
  } else {
    @game.advance(down)
  }
}
