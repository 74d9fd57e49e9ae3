import ./advice { Advice, advice_for }
import ./factory { bolt_at_home, dock, stretch_at }
import ./gait { Gait }
import ./hand { Hand }
import ./player { attempted, carry_for, chord, chord_at, drummed, next_keys, walking_keys }
import ./press { presses }

fn Attempt.hold(edit self, keys: Str, ticks: Int) {
  for _ in 0..ticks { @advance(chord(keys)) }
}

test "an attempt lies at its start, with only its own bolt, and nothing moves until a key" {
  (stretch, own) = each<(Stretch, Kind?)>(
    (Stretch.bench, none),
    (Stretch.parts, Kind.small),
    (Stretch.crates, none),
    (Stretch.conveyor, Kind.medium),
    (Stretch.spill, none),
    (Stretch.presses, none),
    (Stretch.home, Kind.large),
  )

  var attempt = Attempt(stretch)
  attempt.hold("-", 480)
  expect attempt == Attempt(stretch) and attempt.game.age == 0 and attempt.game.ticks() == 0
  expect attempt.game.crawler.hand == Hand(stretch.start())
  expect attempt.game.crawler.bolts.filter(bolt => bolt.place != :absent)
    == Kind.all.filter(kind => own == kind).map(bolt_at_home)
  expect attempt.missing_bolt() == own
}

test "every stretch can be finished, and then nothing changes" {
  stretch = each(Stretch.all)
  var attempt = attempted(stretch, game => next_keys(game, Kind.all))
  line = if stretch == :home { dock.x } else { stretch.right() }
  expect line <= attempt.game.x() < line + 4.0
  expect attempt.missing_bolt() is none and attempt.game.phase == :crawling

  finished = copy attempt
  attempt.hold("ASDF", 100)
  attempt.wait_for_pinch()
  expect attempt == finished
}

test "the workbench takes about 8 seconds at a ripple, and 6.6 at a trot" {
  (pattern, name, seconds) = each(("A S D F", "Ripple", 8.0), ("AS DF", "Trot", 6.6))
  track = drummed(:bench, pattern).track()
  expect (F64(track.ticks) / 240.0).is_near(seconds, 0.3) and Gait.of(track.notes).name() == name
}

test "a bolt that's passed by, or is still in hand at the line, is missing" {
  expect drummed(:parts, "AS DF").missing_bolt() == Kind.small
  var carried = attempted(:parts, game => if game.crawler.is_holding() {
    chord_at(game.age, carry_for(:small), 64)
  } else {
    next_keys(game, Kind.all)
  })

  carried.wait_for_pinch()
  expect carried.game.crawler.is_holding() and carried.game.phase == :crawling
  expect carried.missing_bolt() == Kind.small
}

test "the same keys do the same on the workbench as on a trip" (moves: [(Fingers, u8); 8]) {
  var attempt = Attempt(:bench), trip = Game()
  for turn, (keys, ticks) in moves {
    down = walking_keys(keys, turn + 1)
    for _ in 0..100 - Int(ticks) / 3 {
      attempt.advance(down)
      trip.advance(down)
      expect attempt.game.crawler.hand == trip.crawler.hand
    }
  }

  expect attempt.chart() == trip.chart(:bench)
}

test "an attempt that backs out of its stretch has one chart, with everything in it" {
  var has_left = false
  attempt = attempted(:crates, game => {
    has_left = has_left or stretch_at(game.x()) == :parts
    expect game.stretch() == :crates and advice_for(game) is :begin | :cross(:crates)
    if game.age < 720 { chord_at(game.age, "_ -", 72) } else { next_keys(game, []) }
  })

  notes = attempt.track().notes
  expect has_left and attempt.track().ticks == attempt.game.age - 1
  expect notes[..6].map(note => note.finger == :thumb) == [true, true, true, true, true, false]
  expect attempt.chart().pulls == notes.size - 5
}

test "another stretch's bolt can't be pinched where it would have lain, and isn't spoken of" {
  var attempt = Attempt(:crates)
  while attempt.game.x() > bolt_at_home(:small).position.x - 200.0 {
    attempt.advance(chord_at(attempt.game.age, "_ -", 72))
    expect attempt.game.crawler.grasping.count() == 0 and attempt.game.age < 30_000
    expect advice_for(attempt.game) == Advice.cross(:crates)
  }
}

test "the end of a mishap begins a fresh attempt" {
  var attempt = Attempt(:presses)
  while attempt.game.x() < presses[0].anvil.x - 50.0 {
    attempt.advance(next_keys(attempt.game, []))
  }

  while attempt.game.phase == :crawling { attempt.hold("-", 1) }
  attempt.hold("-", 259)
  expect attempt.game.phase is :helpless(:flattened, _)
  attempt.hold("-", 1)
  expect attempt == Attempt(:presses)
}
