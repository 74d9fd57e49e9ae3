// The list from which the player chooses a stretch to practice.
import icons { Icon }
import widgets/dialog
import ../play
import ../rules/factory { Stretch }

pub view StretchList() {
  <dialog.Dialog
    class="stretches"
    aria-labelledby="stretches-title"
    on.close={play.close_list()}
    on.keydown={play.press_shortcut(event)}
  >
    <header>
      <h2 id="stretches-title">"Practice a stretch"</h2>
      <button class="ghost icon" aria-label="Close" on.click={play.close_list()}>
        <Icon name={icons.x}/>
      </button>
    </header>
    <ol>
      for stretch in Stretch.all {
        <li id="best-{stretch.name}">
          <button
            autofocus={stretch == (play.current.practiced else :bench)}
            on.click={play.practice(stretch)}
          >
            {stretch.title}
          </button>
          <span class="figures">"No time yet"</span>
        </li>
      }
    </ol>
  </dialog.Dialog>
}
