// A browser makes no click of a touch that has shared the screen with another, as most do here. So
// this makes those clicks, for every button in the page, and leaves a lone touch to the browser.
import browser
import ./rules/vector { Vector, xy }

// A touch that strays further than this many pixels is a swipe, as a lone one is to Chromium.
const tap_reach = 15.0

// Where each touch that may yet be a tap came down.
var possible_taps = Map<Int, Vector>()

// Whether the touches that are down have ever had company.
var is_crowded = false

pub fn listen() {
  document.on_touchstart(event => {
    @is_crowded = event.touches.size > 1
    for touch in event.changed_touches { @possible_taps[touch.identifier] = place_of(touch) }
  })

  document.on_touchmove(event => {
    for touch in event.changed_touches {
      start = @possible_taps.get(touch.identifier) else continue
      if (place_of(touch) - start).length() > tap_reach {
        _ = @possible_taps.swap_remove(touch.identifier)
      }
    }
  })

  // The browser sends this as it takes the touches over, to scroll or to zoom.
  document.on_pointercancel(_ => @possible_taps.clear())

  document.on_touchend(event => {
    for touch in event.changed_touches {
      is_tap = @possible_taps.swap_remove(touch.identifier) is not none
      if is_tap and @is_crowded and button_of(touch) is some(button) {
        // A browser that would have clicked after all mustn't work the button twice.
        event.prevent_default()
        click(button)
      }
    }
  })
}

action click(button: HTMLElement) {
  overlap if running

  await button.click()
}

fn place_of(touch: Touch) -> Vector { xy(touch.client_x, touch.client_y) }

// The button that a touch came down on, if it's still on that one and nothing has covered it.
fn button_of(touch: Touch) -> HTMLElement? {
  button = try touch.target.as<Element>()?.closest("button:not(.key)")
  under = try document.element_from_point(touch.client_x, touch.client_y)
  if button.contains(under) { button.as<HTMLElement>() } else { none }
}
