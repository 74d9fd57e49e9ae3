import ./game { Game, crawling, holding, in_phase }
import ./hand { Hand }
import ./player { hold_keys }
import ./press { presses }
import ./vector { xy }

// A trip on which the hand lies this far into the Stamping Line.
fn among_the_presses(across: Int) -> Game { crawling(Hand(Stretch.presses.point(F64(across)))) }

test "a retry or a mishap goes to the nearest mat, or the earlier of two, if that isn't ahead" {
  is_retry = each(true, false)
  for across in 0..1800 by 5 {
    nearest = [130, 680, 1180].min_by(it => ((it - across).abs(), it)) else panic("there's no mat")
    var game = among_the_presses(across)
    x = game.x()
    if is_retry {
      game.go_back_to(game.stretch())
    } else {
      game = in_phase(game, :helpless(:overturned, 260))
      hold_keys(edit game, "-", 260)
    }

    expect game.phase == :crawling and game.x() <= x
    if nearest <= across { expect game.crawler == among_the_presses(nearest).crawler }
  }
}

test "if the nearest mat is ahead, a palm that's over it stays, and any other goes to the one behind" {
  (across, set_down_at) = each(
    (60, 60),
    (100, 100),
    (406, 130),
    (629, 130),
    (630, 630),
    (679, 679),
    (931, 680),
    (1129, 680),
    (1130, 1130),
    (1179, 1179),
  )

  var game = among_the_presses(across)
  game.go_back_to(:presses)
  expect game.crawler == among_the_presses(set_down_at).crawler
}

test "a hand that's set down on a mat rests there clear of every press, whenever that falls" {
  set_time_limit(120s)
  var game = among_the_presses(each(80, 480, 630, 980, 1130, 1480))
  game.go_back_to(:presses)
  x = game.x()

  // In every tick, the hand is also tried against each press at the moment of its landing.
  landings = List.filled_by(900, age => age).filter(age => presses.any(press => press.lands(age)))
  expect landings.size == 3
  for _ in 0..60 * 240 {
    expect not landings.any(age => presses.any(press => press.flattens(game.crawler.hand, age)))
    hold_keys(edit game, "-", 1)
    expect game.phase == :crawling and (game.x() - x).abs() < 0.5
  }

  // Another retry leaves it on the same mat.
  game.go_back_to(:presses)
  expect (game.x() - x).abs() < 0.5
}

test "a hand that lies open at either end of a mat is clear of every press" {
  hand = Hand(each(mats) + xy(each(-mat_reach, mat_reach), 0.0))
  for age in 0..900 { expect not presses.any(press => press.flattens(hand, age)) }
}

test "going back to a mat keeps the clock and the chart, and puts a carried bolt back" {
  var game = holding(:small, Stretch.presses.point(1300.0))
  before = copy game
  game.go_back_to(:presses)
  expect game.crawler.hand == Hand(Stretch.presses.point(1180.0))
  expect game.crawler.bolts == Game().crawler.bolts
  expect game.age == before.age
  for stretch in Stretch.all { expect game.chart(stretch) == before.chart(stretch) }
}
