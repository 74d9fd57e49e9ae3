// Which sound goes with each thing that happens.
import ./rules/events { Events }
import ./rules/finger { Fingers }
import ./sound

// A press can't be heard from this far away.
const earshot = 900.0

// The fingers whose notes have been played, and that are still down.
var plucked = Fingers {}

// Makes the sounds of a tick in which these fingers were down, for a hand that's at `hand_x`.
pub fn sound_tick(events: Events, down: Fingers, hand_x: F64) {
  if events.picked_up_bolt { sound.clink() }
  if events.delivered_bolt { sound.chime() }
  for finger in down.without(@plucked).list() { sound.pluck(finger) }
  @plucked = down
  for press in events.landed_presses {
    loudness = 1.0 - (press.anvil.x - hand_x).abs() / earshot
    if loudness > 0.0 { sound.thud(loudness) }
  }

  if events.joined_wrist { sound.fanfare() }
}
