// A best attempt, performed again. The same keys in the same ticks always move a hand the same way.
import ./attempt { performed }
import ./crawler { Crawler }
import ./factory { Stretch }
import ./finger { Fingers }
import ./game { crawled }
import ./replay { Replay }
import ./setting_out { set_out_for }
import ./track { Track }

// `down` has the keys of the tick that it performed last.
pub type Ghost { pub readonly crawler: Crawler, pub readonly down: Fingers, replay: Replay }
  // It's where the best's keys had led by that tick, and never goes on past their end.
  claim identical(@crawler, performed(@replay.stretch, @replay.track, @replay.now))
  claim 0 <= @replay.now <= @replay.track.ticks

pub fn Ghost.new(stretch: Stretch, best: Track) -> Ghost {
  claim result.replay == Replay { stretch, track: best, now: 0 }

  Ghost { crawler: set_out_for(stretch), down: Fingers {}, replay: Replay { stretch, track: best } }
}

// Performs as far as this reading of the player's clock, or as far as the line.
pub fn Ghost.keep_up_with(edit self, ticks: Int) {
  spec now = max(old @replay.now, min(ticks, old @replay.track.ticks))
  claim identical(@replay, Replay { ..old @replay, now })

  while @replay.now < ticks and not @replay.has_ended() {
    @down = @replay.down()
    @crawler = crawled(@crawler, @down)
    @replay.now += 1
  }
}
