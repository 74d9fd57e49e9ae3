// The rhythm that was played in one stretch, with the name of its gait.
import ../rules/chart { Chart }
import ../rules/factory { Stretch }
import ../rules/gait { Gait, carrying_pulls }
import ../rules/track { Track }
import ./roll { GaitLabel, Roll }
import ./words { clock }

// In each of these, the children begin the caption.
pub view ChartPicture(stretch: Stretch, chart: Chart, playhead: Int? = none, children: view()) {
  <TrackPicture stretch={stretch} track={chart.track} playhead={playhead}>
    children()
    view figures() {
      "{chart.pulls.with_noun("pull", "pulls")} in {clock(chart.track.ticks)}"
    }
  </TrackPicture>
}

// A best attempt is saved without its count of pulls.
pub view BestPicture(stretch: Stretch, track: Track, children: view()) {
  <TrackPicture stretch={stretch} track={track}>
    children()
    view figures() { <b>{clock(track.ticks)}</b> }
  </TrackPicture>
}

view TrackPicture(
  stretch: Stretch,
  track: Track,
  playhead: Int? = none,
  figures: view(),
  children: view(),
) {
  // Where a bolt was carried, the gait that did it is the one worth naming.
  live carrying = carrying_pulls(track.notes)
  live gait = Gait.of(if @carrying.is_empty() { track.notes } else { @carrying })

  <div class="caption">
    children()
    <p>
      <GaitLabel gait={@gait}/>
      if not @carrying.is_empty() { <span class="muted">" with the bolt"</span> }
    </p>
    <span class="figures">figures()</span>
  </div>
  <Roll
    notes={track.notes}
    start={0}
    end={track.ticks}
    playhead={playhead}
    label="The keys that you held in {stretch.title}"
  />
}
