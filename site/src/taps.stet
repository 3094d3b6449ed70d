// A browser makes a click of a tap only if no other finger was down. This makes one of the rest, so
// that every button works for a player who has a thumb on the yard.
import browser

// Whether the latest finger joined another, and the browser hasn't taken them to scroll or zoom.
var is_owed_clicks = false

pub fn hear_every_finger() {
  window.on_touchstart(event => @is_owed_clicks = event.touches.size > 1)
  window.on_pointercancel(_ => @is_owed_clicks = false)
  window.on_touchend(event => if @is_owed_clicks { click_buttons(event) })
}

fn click_buttons(event: TouchEvent) {
  for touch in event.changed_touches {
    button = button_tapped(touch) else continue

    // A browser that would have made its own click mustn't make a second.
    if event.cancelable { event.prevent_default() }
    click(button)
  }
}

action click(button: HTMLButtonElement) {
  overlap if running

  await button.click()
}

// The button that a finger both came down on and lifted from.
fn button_tapped(touch: Touch) -> HTMLButtonElement? {
  button = try touch.target.as<Element>()?.closest("button")
  if button.contains(try document.element_from_point(touch.client_x, touch.client_y)) {
    button
  } else {
    none
  }
}
