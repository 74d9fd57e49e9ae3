import ./bolt { Bolt }
import ./finger { Finger }
import ./gait { Gait }
import ./game { Game, crawling }
import ./hand { Hand }
import ./player { hold_keys, play_until, walking_keys }
import ./vector { xy }

test "each stretch keeps the rhythm that was played in it, and their times add up" {
  var game = Game()
  hold_keys(edit game, "-", 500)
  expect game.ticks() == 0
  play_until(edit game, it => it.phase == :joined)
  ticks = game.age - 501
  hold_keys(edit game, "ASDF", 100)
  expect game.ticks() == ticks
  expect Stretch.all.map(stretch => Gait.of(game.track(stretch).notes).name())
    == ["Trot", "Trot", "Trot", "Walk", "Trot", "Trot", "Hop"]
}

test "two keys that are held into the next stretch count where they began, and both draw them" {
  var game = Game()
  play_until(edit game, it => it.stretch() == :parts)
  (bench, parts) = (game.track(:bench), game.track(:parts))
  held_over = parts.notes.map(note => note.finger)
  expect held_over.size == 2
  expect bench.notes_since(bench.ticks - 1).map(note => note.finger) == held_over
  expect game.chart(:bench).pulls == bench.notes.size and game.chart(:parts).pulls == 0
}

test "the steady player's whole trip takes 14,948 ticks, and has 348 pulls" {
  var game = Game()
  play_until(edit game, it => it.phase == :joined)
  expect game.ticks() == 14_948
  expect Stretch.all.map(it => game.track(it).ticks) == [1601, 1620, 1955, 2542, 2114, 2209, 2907]
  expect Stretch.all.map(it => game.chart(it).pulls) == [46, 46, 38, 52, 60, 60, 46]
}

type Break = no_break | pause | retry | lift_back

test "each pull counts once, where it began, however the hand goes to and fro over a boundary" (
  moves: [(Fingers, u8, Break); 10],
) {
  // The hand begins just short of a boundary, and may have a bolt to pinch there.
  at = Stretch.crates.point(each(-2.0, -60.0))
  var bolts = Game().crawler.bolts
  if each(false, true) { bolts[0] = Bolt.lying_at(:small, at + xy(66.0, 0.0)) }
  var game = crawling(Hand(at), bolts: bolts)

  // Where the hand was in each tick of the clock, and which fingers were pulling.
  var history = List<(Stretch, List<Finger>)>()
  for turn, (keys, ticks, a_break) in moves {
    down = Fingers { ..walking_keys(keys, turn + 1), thumb: keys.thumb }
    for now in 0..100 - Int(ticks) / 3 {
      if now == 10 {
        match a_break {
          :no_break => {}
          :pause => game.wait_for_pinch()
          :retry => game.go_back_to(game.stretch())
          :lift_back => game.go_back_to(:parts)
        }
      }

      is_helpless = game.phase is :helpless(_, _)
      game.advance(down)
      if game.phase == :poised { continue }
      legs = down.list().filter(it => it != :thumb and not game.crawler.grasping.has(it))
      history.push((game.stretch(), if is_helpless { [] } else { legs }))
    }
  }

  var began_in = List<Stretch>()
  for now, (stretch, legs) in history {
    for leg in legs {
      if now == 0 or not history[now - 1].1.has(leg) { began_in.push(stretch) }
    }
  }

  for stretch in Stretch.all {
    expect game.chart(stretch).pulls == began_in.count(it => it == stretch)
  }
}
