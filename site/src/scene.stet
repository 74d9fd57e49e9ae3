// All that the page shows of a game, apart from the game itself.
import ./rules/bolt { Bolt }
import ./rules/camera { camera_after, focus_of }
import ./rules/factory { Stretch }
import ./rules/finale { Finale }
import ./rules/finger { Fingers }
import ./rules/game { Game }
import ./rules/hand { Hand }
import ./rules/replay { Replay }
import ./rules/track { Track }
import ./rules/vector { Vector }

// A trip's is set aside during practice, and shown again afterward.
pub type Scene {
  camera: Vector,
  finale: Finale? = none,
  replay: Replay? = none,
  is_paused: Bool = false,
}

pub fn Scene.new(game: Game) -> Scene { Scene { camera: focus_of(game) } }

pub var shown = Scene(Game())

// The bolts that had gone up their chutes before the scene was shown, and mustn't rise again.
pub var already_sent = List<Bolt>()

// The camera moves in most frames, so views read these, and are drawn only when theirs changes.
pub live camera = @shown.camera
pub live finale = @shown.finale
pub live replay = @shown.replay
pub live is_paused = @shown.is_paused
pub live is_showing_results = @shown.finale?.has_ended() else false

pub fn show(next: Scene, game: Game) {
  @shown = next
  @already_sent = game.crawler.bolts.filter(bolt => bolt.place == :delivered)
}

pub fn set_paused(to_pause: Bool) { @shown.is_paused = to_pause }

pub fn move_camera(seconds: F64, game: Game) {
  @shown.camera = camera_after(seconds, @shown.camera, game)
}

pub fn begin_finale(hand: Hand) { @shown.finale = Finale { hand } }

// Has the robot drum a stretch's rhythm, or stop drumming it.
pub fn toggle_replay(stretch: Stretch, track: Track) {
  @shown.replay = if @replay?.stretch == stretch { none } else { Replay { stretch, track } }
}

// Moves the finale and any replay on by a tick. The player's own keys take over from a replay.
pub fn advance(down: Fingers, held_by_player: Fingers) {
  if edit @shown.finale is some(finale) { finale.advance(down) }
  if edit @shown.replay is some(replay) {
    replay.now += 1
    if replay.has_ended() or held_by_player.count() > 0 { @shown.replay = none }
  }
}
