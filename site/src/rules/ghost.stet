// A best attempt, performed again. The same keys in the same ticks always move a hand the same way.
import ./crawler { Crawler }
import ./factory { Stretch }
import ./finger { Fingers }
import ./game { set_out_for }
import ./replay { Replay }
import ./track { Track }

// `down` has the keys of the tick that it performed last.
pub type Ghost { pub readonly crawler: Crawler, pub readonly down: Fingers, replay: Replay }

pub fn Ghost.new(stretch: Stretch, best: Track) -> Ghost {
  Ghost { crawler: set_out_for(stretch), down: Fingers {}, replay: Replay { stretch, track: best } }
}

// Performs as far as this reading of the player's clock, or as far as the line.
pub fn Ghost.keep_up_with(edit self, ticks: Int) {
  while @replay.now < ticks and not @replay.is_over() {
    @down = @replay.down()
    @crawler.advance(@down, factory.floor, factory.chutes)
    @replay.now += 1
  }
}
