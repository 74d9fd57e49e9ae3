import ./vector { xy }

const press = Press { anvil: xy(0.0, 0.0), head_start: 0 }

// The ticks of a round at which the press would flatten a hand that lies here.
fn deadly_ticks(x: F64) -> List<Int> {
  List.filled_by(round_ticks, age => age).filter(age => press.flattens(Hand(xy(x, 0.0)), age))
}

test "a press flattens a palm or a fingertip, and only after its warning" {
  ticks = deadly_ticks(each(0.0, -200.0, 120.0))
  expect not ticks.is_empty()
  expect ticks.all(age => press.is_warning(age - 180) and press.height(age) < 80.0)
}

test "a hand that's clear of a press is safe" { expect deadly_ticks(each(-240.0, 140.0)) == [] }

test "there's room to wait between any two presses" {
  hand = Hand(presses[each(0, 1)].anvil + xy(200.0, 0.0))
  for age in 0..round_ticks { expect not presses.any(it => it.flattens(hand, age)) }
}
