// The loop, which runs the ticks that each frame is owed.
import ./bests
import ./cues
import ./ghost
import ./menus
import ./play
import ./practice
import ./rules/palm { tick }
import ./scene

// After a longer gap between frames, the game slows down rather than jumping.
const longest_frame = 0.1

task run {
  run while not menus.is_open

  var last_frame = await Window.next_frame(), seconds_owed = 0.0
  loop {
    now = await Window.next_frame()
    seconds = min((now - last_frame) / 1000.0, longest_frame)
    last_frame = now
    seconds_owed += seconds
    while seconds_owed >= tick {
      run_tick()
      seconds_owed -= tick
    }

    scene.move_camera(seconds, play.current)
  }
}

// This runs several times a frame, so it reads the session, which is quicker than `play.current`.
fn run_tick() {
  down = play.down
  events = play.advance(down)
  cues.sound_tick(events, down, play.session.game().x())
  scene.advance(down, play.held)
  if play.session.attempt is some(attempt) {
    ghost.accompany(attempt)
    if events.reached_line { practice.keep_result(attempt) }
  } else if events.joined_wrist {
    scene.begin_finale(play.session.trip.crawler.hand)
    bests.add_trip(play.session.trip.ticks())
  }
}
