// The last few seconds of the player's rhythm, which helps them to find a gait.
import ../rules/gait { Gait, is_pull }
import ../rules/palm { ticks_a_second }
import ../rules/track { Track }
import ./roll { GaitLabel, Roll }

const shown_ticks = 5 * ticks_a_second

pub view Rhythm(track: Track) {
  live start = max(0, track.ticks - shown_ticks)
  live notes = track.notes_since(@start)

  <div class="rhythm">
    <p>
      <span class="muted">"Your gait: "</span>
      if @notes.any(is_pull) { <GaitLabel gait={Gait.of(@notes)}/> } else { "Resting" }
    </p>
    <Roll
      notes={@notes}
      start={@start}
      end={@start + shown_ticks}
      label="The keys that you've just held"
    />
  </div>
}
