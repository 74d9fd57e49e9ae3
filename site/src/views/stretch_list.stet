// The list from which the player chooses a stretch to practice.
import icons { Icon }
import widgets/dialog
import ../bests
import ../keyboard
import ../menus
import ../play
import ../practice
import ../rules/factory { Stretch }
import ./chart_picture { BestPicture }

pub view StretchList() {
  <dialog.Dialog
    class="stretches"
    aria-labelledby="stretches-title"
    on.close={menus.close_list()}
    on.keydown={keyboard.press_shortcut(event)}
  >
    <header>
      <h2 id="stretches-title">"Practice a stretch"</h2>
      <button class="ghost icon" aria-label="Close" on.click={menus.close_list()}>
        <Icon name={icons.x}/>
      </button>
    </header>
    <ol>
      for stretch in Stretch.all {
        <li id="best-{stretch.name}">
          if bests.track_of(stretch) is some(track) {
            <BestPicture stretch={stretch} track={track}><Choice stretch={stretch}/></BestPicture>
          } else {
            <div class="untried">
              <Choice stretch={stretch}/><span class="figures">"No time yet"</span>
            </div>
          }
        </li>
      }
    </ol>
  </dialog.Dialog>
}

view Choice(stretch: Stretch) {
  <button
    class="choice"
    autofocus={stretch == (play.current.practiced else :bench)}
    on.click={practice.choose(stretch)}
  >
    {stretch.title}
  </button>
}
