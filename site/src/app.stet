import ./play
import ./views/keypad { Keypad }
import ./views/stage { Stage }

view Page() {
  <main class="dark game" on.keydown={play.press_key(event)} on.keyup={play.release_key(event)}>
    <Stage game={play.current} camera={play.camera}/>
    <Keypad/>
  </main>
}
