// Helpers for playing the keys in time.
import ./finger { Finger, Fingers }

// Reads keys such as "AS", where "_" is the space bar and "-" is none.
pub fn chord(keys: Str) -> Fingers {
  Fingers.matching(finger => keys.contains(if finger == :thumb { "_" } else { finger.cap }))
}

// What's down at this tick, when chords such as "AS DF" are played round and round.
pub fn chord_at(now: Int, pattern: Str, ticks_each: Int) -> Fingers {
  chords = pattern.split(' ').list()
  chord(chords[now / ticks_each % chords.size])
}
