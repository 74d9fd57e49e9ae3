// The title that the game opens with, and the menu that it pauses to.
import widgets/dialog
import widgets/shortcuts
import ../bests
import ../play
import ./words { clock }

pub view Title(is_shown: Bool) {
  <hgroup class="title" class.gone={not is_shown}>
    <h1>"The Hand " <span>"Goes Back"</span></h1>
    <p>
      "You've fallen off your robot. Crawl home to the wrist, and bring the three missing bolts."
    </p>
    if bests.trip_ticks is some(best) { <p class="best">"Your best trip took {clock(best)}."</p> }
    if is_shown { <button on.click={play.open_list()}>"Practice"</button> }
  </hgroup>
}

pub view PauseMenu() {
  <dialog.Dialog
    aria-label="Paused"
    on.close={play.resume()}
    on.keydown={play.press_shortcut(event)}
  >
    <div class="stack">
      <h2>"Paused"</h2>
      <ul>
        <li>
          "Rest your left hand on A, S, D, F and Space. Each key curls one finger while it's held."
        </li>
        <li>"The fingers drag you forward, and the thumb pushes you back."</li>
        <li>
          "To carry a bolt, keep it pinched between the thumb and enough fingers. Walk on the rest."
        </li>
        <li>"If your keyboard won't take five keys at once, hold one on the screen."</li>
        <li>
          "To finish on four keys, relay the large bolt: pinch it, drop it, crawl on and pinch again."
        </li>
      </ul>
      <shortcuts.Sheet commands={play.commands}/>
      <div class="row">
        <button class="primary" autofocus on.click={play.resume()}>"Carry on"</button>
        <button on.click={play.start_over()}>"Start over"</button>
        <button on.click={play.open_list()}>"Practice"</button>
        if play.is_practicing {
          <button on.click={play.leave_practice()}>"Leave practice"</button>
        }
      </div>
    </div>
  </dialog.Dialog>
}
