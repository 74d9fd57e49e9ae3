import ./pinch { Kind }
import ./player { next_keys }

type Move = keys(Fingers, u8) | pause | go_back(Stretch) | start_over | choose(Stretch)

test "whatever is done in practice, the trip goes on as it would after a plain pause" (
  moves: [Move; 8],
) {
  var session = Session()
  while not session.trip.crawler.is_holding() { session.advance(next_keys(session.trip, Kind.all)) }
  session.wait_for_pinch()
  paused = copy session

  session.practice(:parts)
  for move in moves {
    match move {
      :keys(down, ticks) => for _ in 0..ticks { session.advance(down) }
      :pause => session.wait_for_pinch()
      :go_back(stretch) => session.go_back_to(stretch)
      :start_over => session.start_over()
      :choose(stretch) => session.practice(stretch)
    }

    expect session.game().practiced is not none
  }

  session.leave_practice()
  expect session == paused and session.game().phase == :poised
}

test "going back or starting over in practice begins a fresh attempt at the same stretch" {
  var session = Session()
  session.practice(:conveyor)
  for _ in 0..600 { session.advance(next_keys(session.game(), Kind.all)) }
  expect session.game().ticks() == 599
  if each(true, false) { session.go_back_to(each(Stretch.all)) } else { session.start_over() }
  expect session.attempt == Attempt(:conveyor)
}
