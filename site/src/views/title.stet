// The title that the game opens with.
import ../bests
import ../menus
import ./words { clock }

pub view Title(is_shown: Bool) {
  <hgroup class="title" class.gone={not is_shown}>
    <h1>"The Hand " <span>"Goes Back"</span></h1>
    <p>
      "You've fallen off your robot. Crawl home to the wrist, and bring the three missing bolts."
    </p>
    if bests.trip_ticks is some(best) { <p class="best">"Your best trip took {clock(best)}."</p> }
    if is_shown { <button on.click={menus.open_list()}>"Practice"</button> }
  </hgroup>
}
