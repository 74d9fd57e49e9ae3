// The menu that the game pauses to.
import widgets/dialog
import widgets/shortcuts
import ../keyboard
import ../menus
import ../play
import ../practice

pub view PauseMenu() {
  <dialog.Dialog
    aria-label="Paused"
    on.close={menus.resume()}
    on.keydown={keyboard.press_shortcut(event)}
  >
    <div class="stack">
      <h2>"Paused"</h2>
      <ul>
        <li>
          "Rest your left hand on A, S, D, F and Space. Each key curls one finger while it's held."
        </li>
        <li>"The fingers drag you forward, and the thumb pushes you back."</li>
        <li>
          "To carry a bolt, keep it pinched between the thumb and enough fingers. Walk on the rest."
        </li>
        <li>"If your keyboard won't take five keys at once, hold one on the screen."</li>
        <li>
          "To finish on four keys, relay the large bolt: pinch it, drop it, crawl on and pinch again."
        </li>
      </ul>
      <shortcuts.Sheet commands={keyboard.commands}/>
      <div class="row">
        <button class="primary" autofocus on.click={menus.resume()}>"Carry on"</button>
        <button on.click={play.start_over()}>"Start over"</button>
        <button on.click={menus.open_list()}>"Practice"</button>
        if play.is_practicing {
          <button on.click={practice.leave()}>"Leave practice"</button>
        }
      </div>
    </div>
  </dialog.Dialog>
}
