// The quickest attempt at one stretch so far.
import crc
import json { Json }
import ./attempt { Attempt }
import ./factory { Stretch }
import ./track { Track }

// The keys are enough to give its time, its chart and its ghost.
pub data BestAttempt { track: Track? = none }
pub BestAttempt is Json

// Returns whether the attempt is the new best.
pub fn BestAttempt.add(edit self, attempt: Attempt) -> Bool {
  spec has_time = attempt.game.x() >= attempt.stretch.line()
    and every bolt in attempt.game.crawler.bolts { bolt.place is :delivered | :absent }
  spec is_quicker = if old @track is some(best) { attempt.track().ticks < best.ticks } else { true }
  claim result == (has_time and is_quicker)
  claim if result { @track == attempt.track() } else { identical(self, old self) }

  // Nobody loses a best, or has it get slower.
  claim if old @track is some(before) { @track is some(after) and after.ticks <= before.ticks }

  if not attempt.has_ended() or attempt.missing_bolt() is not none { return false }
  if @track is some(best) and best.ticks <= attempt.track().ticks { return false }
  @track = attempt.track()
  true
}

// One wrong digit would still be JSON, and could make a time that can't be beaten or a ghost that
// never arrives. So the text begins with a checksum.
pub fn text_of(stretch: Stretch, best: BestAttempt) -> Text {
  body = json.encode(best)
  "{checksum_of(stretch, body)} {body}"
}

pub fn best_from(stretch: Stretch, text: Str) -> BestAttempt? {
  (checksum, some(body)) = text.cut(' ') else return none
  if checksum == "{checksum_of(stretch, body)}" { json.try_decode<BestAttempt>(body) } else { none }
}

fn checksum_of(stretch: Stretch, body: Str) -> u32 { crc.crc32(0, stretch.name + body) }
