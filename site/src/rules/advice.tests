import ./player { chord, next_keys, play_until }

test "the advice leads through the whole trip" {
  var game = Game(), heard = List<Advice>()
  while game.phase is :waiting | :crawling {
    game.advance(next_keys(game, Kind.all))
    if heard.last() != advice_for(game) { heard.push(advice_for(game)) }
  }

  expect heard == [
    :cross(:bench),
    :approach(:small), :pinch(:small), :carry([:little, :ring, :middle]), :let_go,
    :delivered(:small),
    :cross(:crates),
    :approach(:medium), :pinch(:medium), :carry([:little, :ring]), :let_go, :delivered(:medium),
    :cross(:spill), :cross(:presses),
    :approach(:large), :pinch(:large), :carry([:little]), :let_go, :delivered(:large),
    :wave,
  ]
}

test "a bolt that's carried past the last chute can be fetched again" {
  var game = Game()
  play_until(edit game, it => it.crawler.bolts[2].place == :held)
  while not game.is_at_dock() {
    game.advance(chord(if game.age % 160 < 80 { "_SDFA" } else { "_SDF" }))
  }

  expect game.phase == :crawling and advice_for(game) == :overshot(:large)
  expect advice_for(game).lost_bolt() == Kind.large
}

test "the wrist asks first for the bolt that's furthest back" {
  var game = Game()
  play_until(edit game, it => it.is_at_dock(), fetching: [:medium])
  expect advice_for(game) == :refused(:small)
}
