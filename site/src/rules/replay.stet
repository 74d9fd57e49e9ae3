// A stretch's rhythm, being played back.
import ./factory { Stretch }
import ./finger { Fingers }
import ./track { Track }

pub data Replay { stretch: Stretch, track: Track, now: Int = 0 }

pub fn Replay.has_ended(self) -> Bool { @now >= @track.ticks }

pub fn Replay.down(self) -> Fingers { @track.down_at(@now) }

test "it plays back just what was held" (held: List<Fingers>) {
  var track = Track()
  for down in held { track.add_tick(down, Fingers {}) }
  var replay = Replay { stretch: :bench, track }, played = List<Fingers>()
  while not replay.has_ended() {
    played.push(replay.down())
    replay.now += 1
  }

  expect played == held
}
