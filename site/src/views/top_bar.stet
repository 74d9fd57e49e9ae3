// The bar over the picture: the way so far, the list of bolts, the clock and the buttons.
import icons { Icon }
import ../menus
import ../play
import ../rules/bolt { Place }
import ../rules/factory { Stretch }
import ../rules/game { Game }
import ../sound
import ./bolt_picture { BoltShape }
import ./words { clock }

pub view TopBar(game: Game) {
  live is_trip = game.practiced is none
  live bolts = game.crawler.bolts.filter(bolt => bolt.place != :absent)

  <header class="bar">
    <div class="route">
      <p class="place" class.practice={not @is_trip}>
        <span>
          if @is_trip { "{game.stretch().number()} of {Stretch.all.size}" } else { "Practice" }
        </span>
        " {game.stretch().title}"
      </p>
      <div class="legs" aria-hidden="true">
        for stretch in Stretch.all.filter(it => @is_trip or it == game.stretch()) {
          <div class="leg"><div style.width="{percent_crossed(stretch, game.x())}%"></div></div>
        }
      </div>
    </div>
    if not @bolts.is_empty() {
      <ul class="manifest" aria-label="The missing bolts">
        for bolt in @bolts key bolt.kind {
          <li class={bolt.place.name}>
            <svg viewBox="-20 -40 40 58" aria-hidden="true"><BoltShape kind={bolt.kind}/></svg>
            <span><b>"{bolt.kind.title} "</b>{status_of(bolt.place)}</span>
          </li>
        }
      </ul>
    }
    <p class="clock" role="timer">{clock(game.ticks())}</p>
    <div class="buttons">
      <button
        class="ghost"
        aria-label="Retry stretch"
        disabled={not play.session.can_retry()}
        on.click={play.retry()}
      >
        <Icon name={icons.rotate_ccw}/><span class="wide-only">"Retry stretch"</span>
      </button>
      <button class="ghost" aria-label="Pause" on.click={menus.pause()}>
        <Icon name={icons.pause}/><span class="wide-only">"Pause"</span>
      </button>
      <SoundButton/>
    </div>
  </header>
}

pub view SoundButton() {
  <button
    class="ghost icon"
    aria-label={if sound.is_muted { "Turn sound on" } else { "Turn sound off" }}
    on.click={sound.toggle()}
  >
    <Icon name={if sound.is_muted { icons.volume_x } else { icons.volume_2 }}/>
  </button>
}

fn percent_crossed(stretch: Stretch, x: F64) -> Int {
  width = stretch.line() - stretch.left()
  ((x - stretch.left()) / width * 100.0).to_int_clamped(0, 100)
}

table status_of(place: Place) -> Str {
  :loose     => "missing"
  :held      => "in hand"
  :delivered => "delivered"
  :absent    => "not here"
}
