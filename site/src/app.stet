import ./play
import ./views/advice_line { AdviceLine }
import ./views/keypad { Keypad }
import ./views/menus { PauseMenu, Title }
import ./views/stage { Stage }
import ./views/top_bar { TopBar }

view Page() {
  <main class="dark game" on.keydown={play.press_key(event)} on.keyup={play.release_key(event)}>
    <TopBar game={play.current}/>
    <div class="scene">
      <Stage game={play.current} finale={play.ending} camera={play.camera}/>
      <Title is_shown={play.current.phase == :waiting}/>
      <AdviceLine/>
    </div>
    <footer class="console"><Keypad/></footer>
    if play.is_paused { <PauseMenu/> }
  </main>
}
