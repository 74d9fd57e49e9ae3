import random
import ./attempt { Attempt }
import ./best_attempt { BestAttempt, best_from, text_of }
import ./pinch { Kind }
import ./player { best_before_mats, chord, next_keys }

test "the ghost of a saved best does just what that did in every tick, and stops at the line" {
  set_time_limit(120s)
  stretch = each(Stretch.all)

  // The attempt fumbles, and then goes steadily. It's paused now and then, with or without a bolt.
  var attempt = Attempt(stretch), history = List<Crawler>()
  var rng = random.new(each(0..4))
  for _ in 0..12 {
    down = Fingers.matching(_ => rng.below(2) == 0)
    for _ in 0..rng.below(40) { play(edit attempt, down, edit history) }
  }

  while not attempt.has_ended() {
    if attempt.game.age % 500 == 499 {
      attempt.wait_for_pinch()
      for _ in 0..20 { play(edit attempt, chord("A"), edit history) }
      play(edit attempt, attempt.game.crawler.grasping, edit history)
    }

    expect attempt.game.age < 30_000
    play(edit attempt, next_keys(attempt.game, Kind.all), edit history)
  }

  saved = best_from(stretch, text_of(stretch, BestAttempt { track: attempt.track() }))
  var ghost = Ghost(stretch, saved?.track else panic("it didn't read back"))
  expect ghost.crawler == Attempt(stretch).game.crawler
  for i, crawler in history {
    // Being asked twice is what happens while the clock stands still.
    for _ in 0..2 { ghost.keep_up_with(i + 1) }
    expect ghost.crawler == crawler
  }

  ghost.keep_up_with(history.size + 1000)
  expect ghost.crawler == attempt.game.crawler
}

test "a best from before the rest mats keeps its time, and its keys reach the line just then" {
  track = best_from(:presses, best_before_mats)?.track else panic("it didn't read back")
  expect track.ticks == 2131
  var ghost = Ghost(:presses, track)
  ghost.keep_up_with(2130)
  expect ghost.crawler.hand.palm.position.x < Stretch.presses.line()
  ghost.keep_up_with(2131)
  expect (ghost.crawler.hand.palm.position.x - Stretch.presses.left()).is_near(1800.1467, 0.001)
}

// The history has the hand and the bolts after each tick of the clock.
fn play(edit attempt: Attempt, down: Fingers, edit history: List<Crawler>) {
  attempt.advance(down)
  history.truncate(attempt.game.ticks())
  if history.size < attempt.game.ticks() { history.push(attempt.game.crawler) }
}
