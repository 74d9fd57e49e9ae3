// Where the middle of the picture is.
import ./factory { dock }
import ./game { Game }
import ./vector { Vector, xy }

// The camera looks a little ahead of the hand and above it, and in the end at the robot.
pub fn focus_of(game: Game) -> Vector {
  if game.phase == :joined { return dock + xy(-280.0, -165.0) }
  game.crawler.hand.palm.position + xy(130.0, -100.0)
}

// It eases toward its focus, except in a game that's standing still for a pinch.
pub fn camera_after(seconds: F64, camera: Vector, game: Game) -> Vector {
  if game.phase == :poised { return camera }
  camera.mix(focus_of(game), 1.0 - (-4.0 * seconds).exp())
}
