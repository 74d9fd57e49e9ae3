// A browser makes no click of a touch that has shared the screen with another, as most do here. So
// this makes those clicks, for every button in the page, and leaves a lone touch to the browser.
import browser

// The touches that haven't slid off a button or scrolled, and so may yet be taps.
var possible_taps = Set<Int>()

// Whether the touches that are down have ever had company.
var is_crowded = false

pub fn listen() {
  document.on_touchstart(event => {
    @is_crowded = event.touches.size > 1
    for touch in event.changed_touches { @possible_taps.add(touch.identifier) }
  })

  document.on_touchmove(event => {
    for touch in event.changed_touches {
      if button_of(touch) is none { _ = @possible_taps.swap_remove(touch.identifier) }
    }
  })

  // A button follows the finger that scrolls it, but the browser sends this as it takes over.
  document.on_pointercancel(_ => @possible_taps.clear())

  document.on_touchend(event => {
    for touch in event.changed_touches {
      is_tap = @possible_taps.swap_remove(touch.identifier)
      if is_tap and @is_crowded and button_of(touch) is some(button) {
        // A browser that would have clicked after all mustn't work the button twice.
        event.prevent_default()
        click(button)
      }
    }
  })
}

action click(button: HTMLElement) {
  overlap if running

  await button.click()
}

// The button that a touch came down on, if it's still on that one and nothing has covered it.
fn button_of(touch: Touch) -> HTMLElement? {
  button = try touch.target.as<Element>()?.closest("button:not(.key)")
  under = try document.element_from_point(touch.client_x, touch.client_y)
  if button.contains(under) { button.as<HTMLElement>() } else { none }
}
