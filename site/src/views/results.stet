// The finish: a chart of the rhythm that the player invented for each stretch.
import icons { Icon }
import ../bests
import ../menus
import ../play
import ../rules/chart { Chart }
import ../rules/factory { Stretch }
import ../scene
import ./chart_picture { ChartPicture }
import ./top_bar { SoundButton }
import ./words { clock }

pub view Results() {
  <section class="results" aria-labelledby="results-title" tabindex="0">
    <header>
      <hgroup>
        <h2 id="results-title">"Back on the wrist in {clock(play.current.ticks())}"</h2>
        <p>
          if bests.trip_ticks is some(best) {
            if best < play.current.ticks() {
              "Your best is {clock(best)}. "
            } else {
              "That's your best yet. "
            }
          }
          "Here's your rhythm for each stretch."
        </p>
      </hgroup>
      <div class="row">
        <button class="primary" on.click={play.start_over()}>"Fall off again"</button>
        <button on.click={menus.open_list()}>"Practice"</button>
        <SoundButton/>
      </div>
    </header>
    <p class="legend">
      <span><i class="pull"></i>"Walking"</span>
      <span><i class="pinch"></i>"Pinching a bolt"</span>
      <span><i class="second"></i>"One second"</span>
    </p>
    <ol>
      for stretch in Stretch.all {
        <StretchChart stretch={stretch} chart={play.current.chart(stretch)}/>
      }
    </ol>
  </section>
}

view StretchChart(stretch: Stretch, chart: Chart) {
  live playhead = if scene.replay is some(replay) and replay.stretch == stretch {
    some(replay.now)
  } else {
    none
  }

  <li class="chart" id="chart-{stretch.name}">
    <ChartPicture stretch={stretch} chart={chart} playhead={@playhead}>
      <button
        class="ghost icon small"
        aria-label="{if @playhead is none { "Play" } else { "Stop" }} {stretch.title}"
        on.click={scene.toggle_replay(stretch, chart.track)}
      >
        <Icon name={if @playhead is none { icons.play } else { icons.square }}/>
      </button>
      <h3><span>"{stretch.number()} "</span>{stretch.title}</h3>
    </ChartPicture>
  </li>
}
