// The keys that were held during one stretch, for the charts.
import json { Json }
import ./finger { Finger, Fingers }

// A finger was down from one tick up to another, doing the same job throughout.
pub data Note { finger: Finger, is_grasping: Bool, start: Int, end: Int }

// The notes are in the order that they started.
pub type Track { pub readonly ticks: Int, pub readonly notes: List<Note> }
  claim @ticks >= 0 and @notes.all(note => 0 <= note.start < note.end <= @ticks)

pub Track is Json

pub fn Track.new() -> Track { Track { ticks: 0, notes: [] } }

// The keys that were held in this tick, where the first is 0.
pub fn Track.down_at(self, tick: Int) -> Fingers {
  Fingers.matching(finger => @is_down_at(finger, tick))
}

fn Track.is_down_at(self, finger: Finger, tick: Int) -> Bool {
  @notes.any(note => note.finger == finger and note.start <= tick < note.end)
}

pub fn Track.add_tick(edit self, down: Fingers, grasping: Fingers) {
  claim @ticks == old @ticks + 1

  // It has just these keys for the new tick, and what it had for each earlier one.
  claim @down_at(old @ticks) == down
  claim every tick in 0..old @ticks { @down_at(tick) == (old self).down_at(tick) }

  @ticks += 1
  fingers = down.list()
  for i, finger in fingers {
    invariant @ticks == old @ticks + 1 and every tick: Int {
      every other: Finger {
        @is_down_at(other, tick)
          == ((old self).is_down_at(other, tick)
            or (fingers[..i].has(other) and tick == old @ticks))
      }
    }

    @keep_down(finger, grasping.has(finger))
  }
}

// Lengthens the finger's last note to cover the latest tick, or else starts a new one.
fn Track.keep_down(edit self, finger: Finger, is_grasping: Bool) {
  require @ticks > 0
  claim @ticks == old @ticks
  claim every tick: Int {
    every other: Finger {
      @is_down_at(other, tick)
        == ((old self).is_down_at(other, tick) or (other == finger and tick == @ticks - 1))
    }
  }

  if @notes.find_last_where(note => note.finger == finger) is some(i)
      and @notes[i].end == @ticks - 1
      and @notes[i].is_grasping == is_grasping {
    @notes[i].end = @ticks
  } else {
    @notes.push(Note { finger, is_grasping, start: @ticks - 1, end: @ticks })
  }
}

// The notes that were still held after this tick.
pub fn Track.notes_since(self, tick: Int) -> List<Note> { @notes.filter(note => note.end > tick) }

test "the notes say just what was held at each tick, with no note split in two" (
  ticks: List<(Fingers, Fingers)>,
) {
  var track = Track()
  for (down, grasping) in ticks { track.add_tick(down, grasping) }
  for now, (down, grasping) in ticks {
    for finger in Finger.all {
      held = track.notes.filter(note => note.finger == finger and note.start <= now < note.end)
      expected: List<Bool> = if down.has(finger) { [grasping.has(finger)] } else { [] }
      expect held.map(note => note.is_grasping) == expected
    }
  }

  for note in track.notes {
    expect not track.notes.any(next => next == Note { ..note, start: note.end, end: next.end })
  }
}
