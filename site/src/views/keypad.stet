// The five keys on the screen. They show what each finger is doing, and can be held by touch.
import ../play
import ../rules/finger { Finger }

pub view Keypad() {
  <div class="keypad" role="group" aria-label="Fingers">
    for finger in Finger.all {
      is_grasping = play.current.crawler.grasping.has(finger)
      <button
        class="plain key {finger.name}"
        class.grasping={is_grasping}
        tabindex="-1"
        aria-label={finger.label}
        aria-pressed={play.down.has(finger)}
        on.pointerdown.prevent={if event.button == 0 { play.touch(event.id, finger) }}
        // Having this handler makes the key follow a pointer that slides off it.
        on.pointermove={}
        on.pointerup={play.lift(event.id)}
        on.pointercancel={play.interrupt(event.id)}
        // A touch would otherwise end in a click, on whatever is in this place by then.
        on.touchstart.prevent={}
        on.contextmenu.prevent={}
      >
        <b>{finger.cap}</b>
        <small>
          if is_grasping { "Pinching" } else { {finger.label} }
        </small>
      </button>
    }
  </div>
}
