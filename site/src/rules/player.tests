// Helpers that play the keys in time, and a player who can finish the game.
import ./attempt { Attempt }
import ./bolt { Place }
import ./factory { Stretch }
import ./finger { Finger, Fingers }
import ./game { Game }
import ./palm { ticks_a_second }
import ./pinch { Kind }
import ./press { Press, full_height, presses }

// The steady player's best for the Stamping Line, as it was saved before there were rest mats. It
// took 2,131 ticks.
pub const best_before_mats: Str = embed "best_before_mats.txt"

// Reads keys such as "AS", where "_" is the space bar and "-" is none.
pub fn chord(keys: Str) -> Fingers {
  Fingers.matching(finger => keys.contains(if finger == :thumb { "_" } else { finger.cap }))
}

// The keys for this beat, when chords such as "AS DF" are played round and round.
pub fn keys_at(beat: Int, pattern: Str) -> Str {
  chords = pattern.split(' ').list()
  chords[beat % chords.size]
}

// What's down at this tick, when each of those beats lasts so many ticks.
pub fn chord_at(now: Int, pattern: Str, ticks_each: Int) -> Fingers {
  chord(keys_at(now / ticks_each, pattern))
}

// The keys for a turn of generated play. Every other turn's are inside out, so that even the
// plainest input walks. The keys of a pinch stay down throughout.
pub fn walking_keys(keys: Fingers, turn: Int, pinch: Str = "-") -> Fingers {
  Fingers.matching(finger => chord(pinch).has(finger) or keys.has(finger) == (turn % 2 == 0))
}

// The fewest keys that hold each bolt.
pub table pinch_for(kind: Kind) -> Str {
  :small  => "_F"
  :medium => "_DF"
  :large  => "_SDF"
}

// A pattern that keeps that pinch, and walks on all of the legs that are left.
pub table carry_for(kind: Kind) -> Str {
  :small  => "_FAS _FD"
  :medium => "_DFA _DFS"
  :large  => "_SDFA _SDF"
}

// What a steady player would press now. It picks up each bolt that it's told to fetch, carries it
// on the legs that are left, and lets go of it over a chute.
pub fn next_keys(game: Game, fetching: [Kind]) -> Fingers {
  now = game.age
  if game.crawler.bolt_at_hand() is some(i) and fetching.has(game.crawler.bolts[i].kind) {
    bolt = game.crawler.bolts[i]
    if factory.chutes.any(chute => (bolt.position.x - chute.x).abs() < 50.0) { return chord("-") }
    if bolt.place != :held { return chord(pinch_for(bolt.kind)) }
    return chord_at(now, carry_for(bolt.kind), 64)
  }

  if presses.any(press => should_wait_for(press, game)) { return chord("-") }
  chord_at(now, "AS DF", if game.stretch() == :crates { 100 } else { 70 })
}

// The player stops short of a press, unless that will stay up for the next two and a half seconds.
fn should_wait_for(press: Press, game: Game) -> Bool {
  250.0 < press.anvil.x - game.x() < 330.0
    and [0, 150, 300, 450, 560].any(later => press.height(game.age + later) < full_height)
}

pub fn hold_keys(edit game: Game, keys: Str, ticks: Int) {
  for _ in 0..ticks { game.advance(chord(keys)) }
}

pub fn bolt_places(game: Game) -> List<Place> { game.crawler.bolts.map(bolt => bolt.place) }

// Plays for up to five minutes, until the game is as wanted.
pub fn play_until(edit game: Game, is_done: fn(Game) -> Bool, fetching: [Kind] = Kind.all) {
  for _ in 0..300 * ticks_a_second {
    if is_done(game) { return }
    game.advance(next_keys(game, fetching))
  }

  panic("the player is stuck at {game.x()}, in {game.stretch().title}")
}

// Plays an attempt to the line, with the keys that it chooses for the game in each tick.
pub fn attempted(stretch: Stretch, keys_for: fn(Game) -> Fingers) -> Attempt {
  var attempt = Attempt(stretch)
  for _ in 0..120 * ticks_a_second {
    if attempt.has_ended() { return attempt }
    attempt.advance(keys_for(attempt.game))
  }

  panic("the player is stuck at {attempt.game.x()}, in {stretch.title}")
}

// Chords such as "AS DF", each for 300 ms, from the start to the line.
pub fn drummed(stretch: Stretch, pattern: Str) -> Attempt {
  attempted(stretch, game => chord_at(game.age, pattern, 72))
}
