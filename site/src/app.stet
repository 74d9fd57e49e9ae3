import ./frames  // Its task starts with the page.
import ./ghost
import ./keyboard
import ./menus
import ./play
import ./scene
import ./taps
import ./views/advice_line { AdviceLine }
import ./views/attempt_result { AttemptResult }
import ./views/ghost_arrow { GhostArrow }
import ./views/keypad { Keypad }
import ./views/pause_menu { PauseMenu }
import ./views/results { Results }
import ./views/rhythm { Rhythm }
import ./views/stage { Stage }
import ./views/stretch_list { StretchList }
import ./views/title { Title }
import ./views/top_bar { TopBar }

view Page() {
  <main
    class="dark game"
    class.with-results={scene.is_showing_results}
    on.mount={taps.listen()}
    on.keydown={keyboard.press_key(event)}
    on.keyup={keyboard.release_key(event)}
  >
    if not scene.is_showing_results { <TopBar game={play.current}/> }
    <div class="scene">
      <Stage game={play.current} finale={scene.finale} camera={scene.camera}/>
      if ghost.shown is some(shown) {
        <GhostArrow hand={shown.crawler.hand} camera={scene.camera}/>
      }
      if not play.is_practicing { <Title is_shown={play.current.phase == :waiting}/> }
      if play.session.attempt is some(attempt) and attempt.has_ended() {
        <AttemptResult attempt={attempt}/>
      } else {
        <AdviceLine/>
      }
    </div>
    <footer class="console">
      <Keypad/>
      <Rhythm track={play.current.track(play.current.stretch())}/>
    </footer>
    if scene.is_showing_results { <Results/> }
    if menus.is_choosing {
      <StretchList/>
    } else if scene.is_paused {
      <PauseMenu key={play.is_practicing}/>
    }
  </main>
}
