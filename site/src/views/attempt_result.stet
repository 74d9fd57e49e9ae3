// How a practice attempt ended. It lies over the picture and isn't a dialog, so that fingers which
// are still drumming, on the keyboard or on the screen, go on meeting only their own keys.
import ../bests
import ../menus
import ../play
import ../practice
import ../rules/attempt { Attempt }
import ./chart_picture { ChartPicture }
import ./words { clock }

pub view AttemptResult(attempt: Attempt) {
  <section class="result" aria-labelledby="result-title">
    if attempt.missing_bolt() is some(kind) {
      <h2 id="result-title">"No time: the {kind.label()} wasn't delivered."</h2>
    } else {
      <hgroup id="result-title">
        <h2>"{attempt.stretch.title} in {clock(attempt.game.ticks())}"</h2>
        if not practice.is_new_best and bests.track_of(attempt.stretch) is some(best) {
          <p>"Your best is {clock(best.ticks)}."</p>
        } else {
          <p>"That's your best yet."</p>
        }
      </hgroup>
      <div><ChartPicture stretch={attempt.stretch} chart={attempt.chart()}/></div>
    }
    <div class="row">
      <button class="primary" autofocus on.click={play.start_over()}>"Try again"</button>
      <button on.click={menus.open_list()}>"Stretches"</button>
      <button on.click={practice.leave()}>"Leave practice"</button>
    </div>
  </section>
}
