// One try at a stretch, in practice. It's a game that waits to begin, and ends at a line.
import ./chart { Chart }
import ./crawler { Crawler }
import ./events { Events }
import ./factory { Stretch }
import ./finger { Fingers }
import ./game { Game, crawled }
import ./pinch { Kind }
import ./setting_out { set_out_for }
import ./track { Track }

// The hand and the bolts after the first so many ticks of these keys, from a stretch's start.
pub spec fn performed(stretch: Stretch, track: Track, ticks: Int) -> Crawler {
  if ticks <= 0 { return set_out_for(stretch) }
  crawled(performed(stretch, track, ticks - 1), track.down_at(ticks - 1))
}

proof fn later_keys_change_nothing(stretch: Stretch, track: Track, longer: Track, ticks: Int) {
  require every tick in 0..ticks { longer.down_at(tick) == track.down_at(tick) }

  claim identical(performed(stretch, longer, ticks), performed(stretch, track, ticks))

  if ticks > 0 { later_keys_change_nothing(stretch, track, longer, ticks - 1) }
}

fn advanced(game: Game, down: Fingers) -> Game {
  var next = copy game
  next.advance(down)
  next
}

pub type Attempt { pub readonly stretch: Stretch, pub readonly game: Game }
  claim @game.practiced == @stretch

  // The wrist never takes the hand.
  claim @game.phase != :joined

  // It has one chart, wherever the hand wanders, and so the clock is that chart's length.
  claim every other: Stretch { other == @stretch or @game.track(other).ticks == 0 }

  // The belt and the presses go by the game's age, so they're the same at each reading of the
  // clock.
  claim @game.age == if @game.phase == :waiting { 0 } else { @game.track(@stretch).ticks + 1 }
  claim if @game.phase == :waiting { @game.track(@stretch).ticks == 0 }

  // Short of a mishap that dooms it, it's just where the keys in its chart lead, pauses or no
  // pauses.
  claim (@game.phase is :helpless(_, _) and not @game.x() >= @stretch.line())
    or identical(
      @game.crawler,
      performed(@stretch, @game.track(@stretch), @game.track(@stretch).ticks),
    )

pub fn Attempt.new(stretch: Stretch) -> Attempt {
  Attempt { stretch, game: Game.practicing(stretch) }
}

pub fn Attempt.chart(self) -> Chart { @game.chart(@stretch) }
pub fn Attempt.track(self) -> Track { @game.track(@stretch) }

pub fn Attempt.has_ended(self) -> Bool {
  claim result == (@game.x() >= if @stretch == :home { factory.dock.x } else { @stretch.right() })

  @game.x() >= @stretch.line()
}

// The stretch's own bolt, until that's delivered.
pub fn Attempt.missing_bolt(self) -> Kind? {
  @game.crawler.bolts.first_where(bolt => bolt.is_in_play())?.kind
}

pub fn Attempt.wait_for_pinch(edit self) {
  claim @stretch == old @stretch and identical(@track(), old @track())

  if not @has_ended() { @game.wait_for_pinch() }
}

pub fn Attempt.advance(edit self, down: Fingers) -> ignorable Events {
  // It stands still before the first key and from the line on, and a mishap ends in a fresh
  // attempt. In any other tick it does just what a trip's game would.
  spec is_still = old @has_ended() or (old @game.phase == :waiting and down == Fingers {})
  spec is_recovering = old @game.phase is :helpless(_, until) and old @game.age + 1 >= until
  claim @stretch == old @stretch
  claim if is_still {
    identical(self, old self)
  } else if is_recovering {
    identical(self, Attempt(@stretch))
  } else {
    identical(@game, advanced(old @game, down))
  }

  // The chart only grows, so its keys still lead through every place where the attempt has been.
  claim is_recovering or every ticks in 0..=(old @track()).ticks {
    identical(performed(@stretch, @track(), ticks), performed(@stretch, old @track(), ticks))
  }

  // The factory waits too, so that every attempt meets the belt and the presses at the same point.
  if @has_ended() or (@game.phase == :waiting and down.count() == 0) { return Events {} }
  if @game.phase is :helpless(_, until) and @game.age + 1 >= until {
    self = Attempt(@stretch)
    Events {}
  } else {
    spec before = @game
    events = @game.advance(down)
    spec earlier = before.track(@stretch)
    spec track = @game.track(@stretch)
    prove every ticks in 0..=earlier.ticks {
      identical(performed(@stretch, track, ticks), performed(@stretch, earlier, ticks))
    } by {
      later_keys_change_nothing(@stretch, earlier, track, ticks)
    }

    // A helpless hand stays doomed. Any other has either stood still, or crawled on the new keys.
    prove if before.phase is :helpless(_, _) {
      @game.phase is :helpless(_, _) and not @game.x() >= @stretch.line()
    }

    prove if before.phase is not :helpless(_, _) {
      identical(before.crawler, performed(@stretch, track, earlier.ticks))
    }

    prove if before.phase == :waiting or @game.phase == :poised {
      identical(@game.crawler, before.crawler) and track.ticks == earlier.ticks
    }

    prove if before.phase is :crawling | :poised and @game.phase != :poised {
      identical(@game.crawler, crawled(before.crawler, track.down_at(earlier.ticks)))
        and track.ticks == earlier.ticks + 1
    }

    prove if before.phase is not :helpless(_, _) {
      identical(@game.crawler, performed(@stretch, track, track.ticks))
    }

    Events { ..events, reached_line: @has_ended() }
  }
}
