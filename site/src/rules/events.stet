// What happened in one tick. Each rule that's advanced reports its own part.
import ./press { Press }

pub data Events {
  picked_up_bolt: Bool = false,
  delivered_bolt: Bool = false,
  landed_presses: List<Press> = [],
  joined_wrist: Bool = false,
  reached_line: Bool = false,
}
