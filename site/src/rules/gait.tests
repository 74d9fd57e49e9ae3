import ./player { chord }
import ./track { Track }

// The gait's name and beats, when each of these chords is tapped in turn.
fn read(chords: Str, grasping: Str = "-") -> Text {
  var track = Track()
  for keys in chords.split(' ') {
    for now in 0..40 {
      track.add_tick(chord(if now < 30 { keys + grasping } else { grasping }), chord(grasping))
    }
  }

  gait = Gait.of(track.notes)
  "{gait.name()}: {gait.beats.map(beat => beat.map(finger => finger.cap).join("")).join(" ")}"
}

expect read("-") == "Freestyle: "
expect read("A F S D F A") == "Freestyle: "
expect read("F F F") == "Hop: F"
expect read("ASDF ".repeat(9)) == "Lunge: ASDF"
expect read("F D F D F") == "Walk: D F"
expect read("DF AS ".repeat(5)) == "Trot: AS DF"
expect read("D F S ".repeat(3)) == "Waltz: S D F"
expect read("F D S A ".repeat(4)) == "Ripple: A F D S"
expect read("A A SD F ".repeat(4)) == "Gallop: A A SD F"

test "a stumble doesn't hide the gait" {
  expect read("A A A S D S D S D F S D S D S D") == "Walk: S D"
}

test "the thumb and the fingers on a bolt are no part of a gait" {
  expect read("A S A S A S", grasping: "_DF") == "Walk: A S"
  expect read("_ _ _ _") == "Freestyle: "
}

test "fingers that come down almost together are one beat" {
  notes = [(Finger.index, 0), (:little, 13), (:ring, 14)].map(((finger, start)) => Note {
    finger,
    is_grasping: false,
    start,
    end: 50,
  })

  expect beats_of(notes) == [[:little, :index], [:ring]]
}

test "the pulls that carried a bolt are told from the rest" {
  pinch = Note { finger: :thumb, is_grasping: true, start: 10, end: 20 }
  pulls =
    [9, 10, 19, 20].map(start => Note { finger: :ring, is_grasping: false, start, end: start + 1 })
  expect carrying_pulls([pinch] + pulls).map(note => note.start) == [10, 19]
  expect carrying_pulls([Note { ..pinch, is_grasping: false }] + pulls) == []
}
