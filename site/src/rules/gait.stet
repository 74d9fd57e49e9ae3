// Finds the pattern in what the player's fingers did, and gives it a name.
import ./finger { Finger }
import ./track { Note }

// Fingers that come down within this many ticks of each other make one beat.
const together_ticks = 13
const longest_pattern = 6

// The fingers that pull together, in their order on the keyboard.
pub type Beat = List<Finger>

// The beats that were played round and round. There are none if nothing was repeated much.
pub data Gait { beats: List<Beat> }

// A pull is one curl of a finger that's being used as a leg. The thumb only backs up.
pub fn is_pull(note: Note) -> Bool { not note.is_grasping and note.finger != :thumb }

// The pulls that began while the thumb was on a bolt.
pub fn carrying_pulls(notes: [Note]) -> List<Note> {
  pinches = notes.filter(note => note.is_grasping and note.finger == :thumb)
  notes.filter(
    note => is_pull(note) and pinches.any(pinch => pinch.start <= note.start < pinch.end)
  )
}

pub fn Gait.of(notes: [Note]) -> Gait {
  beats = beats_of(notes)
  var best = List<Beat>(), most_covered = 0
  for pattern, repeats in count_repeats(beats) {
    covered = repeats + 2 * pattern.size - 1
    if covered > most_covered { (best, most_covered) = (pattern, covered) }
  }

  Gait { beats: if most_covered >= 3 and most_covered * 4 >= beats.size { best } else { [] } }
}

fn beats_of(notes: [Note]) -> List<Beat> {
  var beats = List<Beat>(), beat_start = 0
  for note in notes.filter(is_pull) {
    if beats.is_empty() or note.start - beat_start > together_ticks {
      beats.push([])
      beat_start = note.start
    }

    edit beat = beats[beats.size - 1]
    if not beat.has(note.finger) { beat.push(note.finger) }
    beat.sort_by(finger => Int(finger))
  }

  beats
}

// For each pattern, shortest first, the number of places where it's played twice running.
fn count_repeats(beats: [Beat]) -> Map<List<Beat>, Int> {
  var counts = Map<List<Beat>, Int>()
  for size in 1..=min(longest_pattern, beats.size / 2) {
    for at in 0..=beats.size - 2 * size {
      pattern = beats[at..at + size]
      if pattern == beats[at + size..at + 2 * size] {
        counts.get_or_insert(from_the_left(pattern), 0) += 1
      }
    }
  }

  counts
}

// A pattern is the same wherever in its round it's begun, so this begins it at its leftmost key.
fn from_the_left(pattern: [Beat]) -> List<Beat> {
  List
      .filled_by(pattern.size, at => pattern[at..] + pattern[..at])
      .min_by(turned => turned.map(beat => beat.map(finger => Int(finger))))
    else panic("a pattern has a beat")
}

pub fn Gait.name(self) -> Str { name_for(@beats.size, @beats.any(beat => beat.size > 1)) }

table name_for(beats: Int, has_chord: Bool) -> Str {
  0 | _     => "Freestyle"
  1 | false => "Hop"
  1 | true  => "Lunge"
  2 | false => "Walk"
  2 | true  => "Trot"
  3 | _     => "Waltz"
  _ | false => "Ripple"
  _ | true  => "Gallop"
}
