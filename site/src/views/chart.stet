// The rhythm that was played in one stretch, with the name of its gait.
import ../rules/factory { Stretch }
import ../rules/gait { Gait, carrying_pulls }
import ../rules/track { Track }
import ./roll { GaitLabel, Roll }
import ./words { clock }

// The children begin the caption.
pub view Chart(
  stretch: Stretch,
  track: Track,
  pulls: Int? = none,
  playhead: Int? = none,
  children: view(),
) {
  // Where a bolt was carried, the gait that did it is the one worth naming.
  live carrying = carrying_pulls(track.notes)
  live gait = Gait.of(if @carrying.is_empty() { track.notes } else { @carrying })

  <div class="caption">
    children()
    <p>
      <GaitLabel gait={@gait}/>
      if not @carrying.is_empty() { <span class="muted">" with the bolt"</span> }
    </p>
    <span class="figures">
      if pulls is some(count) {
        "{count.with_noun("pull", "pulls")} in {clock(track.ticks)}"
      } else {
        <b>{clock(track.ticks)}</b>
      }
    </span>
  </div>
  <Roll
    notes={track.notes}
    start={0}
    end={track.ticks}
    playhead={playhead}
    label="The keys that you held in {stretch.title}"
  />
}
