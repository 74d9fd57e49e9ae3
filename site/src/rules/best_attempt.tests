import ./player { attempted, chord, chord_at, drummed }

fn best_of(attempt: Attempt) -> BestAttempt {
  var best = BestAttempt {}
  expect best.add(attempt)
  best
}

test "only a quicker attempt replaces a best" {
  (ripple, trot) = (drummed(:bench, "A S D F"), drummed(:bench, "AS DF"))
  var best = best_of(ripple)
  expect best.add(trot) and not best.add(ripple) and best.track == trot.track()
}

test "a tie keeps the old rhythm, and one tick fewer replaces it" {
  trot = drummed(:bench, "AS DF")
  ticks = trot.track().ticks
  (lead, is_replaced) = each((-1, false), (0, false), (1, true))
  var other = Track()
  for _ in 0..ticks + lead { other.add_tick(chord("F"), chord("-")) }
  var best = BestAttempt { track: other }
  expect best.add(trot) == is_replaced
  expect best.track == if is_replaced { trot.track() } else { other }
}

test "an attempt that's unfinished, or has left its bolt, sets no best" {
  var unfinished = Attempt(:bench), best = BestAttempt {}
  for now in 0..600 { unfinished.advance(chord_at(now, "AS DF", 72)) }
  expect not best.add(unfinished)
    and not best.add(drummed(:parts, "AS DF"))
    and best == BestAttempt {}
}

test "a best reads back, but not as another stretch's, or cut short, or with any digit changed" {
  best = best_of(drummed(:bench, "AS DF"))
  text = text_of(:bench, best)
  expect best_from(:bench, text) == best and best_from(:crates, text) is none
  for i, byte in text.bytes {
    if not byte.is_digit() { continue }
    expect best_from(:bench, text[..i]) is none
    expect best_from(:bench, text[..i] + (if byte == '7' { "8" } else { "7" }) + text[i + 1..])
      is none
  }
}

test "text that was never a best counts as none" (text: Text) {
  expect best_from(:bench, text) is none
}
