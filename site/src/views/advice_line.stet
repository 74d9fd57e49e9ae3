// The line of advice under the picture.
import ../play
import ../rules/advice { advice_for }
import ../rules/factory { stretch_of }
import ../scene

pub view AdviceLine() {
  live advice = advice_for(play.current)

  // The pinch ends the wait only once the menu has closed.
  live is_early = scene.is_paused and @advice is :pinch_again(_)

  <div class="advice" class.urgent={@advice is :pinch(_) | :let_go} class.early={@is_early}>
    <p role="status">{@advice.text()}</p>
    if @advice.lost_bolt() is some(kind) {
      <button class="small" on.click={play.go_back_to(stretch_of(kind))}>"Go back for it"</button>
    }
  </div>
}
