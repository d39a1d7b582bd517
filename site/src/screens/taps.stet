// A browser makes no click of a tap if another finger was down at any time during it. The game is
// played with two thumbs, so this clicks for such a tap, whichever control it's on.
import browser

// Whether two fingers have been down together, and the browser hasn't taken them for a pinch.
var needs_clicks = false

pub fn listen() {
  document.on_touchstart(event => @needs_clicks = event.touches.size > 1)
  document.on_pointercancel(_ => @needs_clicks = false)
  document.on_touchend(event => {
    if not @needs_clicks { return }
    for finger in event.changed_touches {
      control = control_tapped_by(finger) else continue

      // If a browser does click by itself, the control would act twice.
      if event.cancelable { event.prevent_default() }
      click(control)
    }
  })
}

// A finger's target is where it went down, and it may have slid off since.
fn control_tapped_by(finger: Touch) -> HTMLElement? {
  control = try finger.target.as<Element>()?.closest("button, label")
  under_finger = try document.element_from_point(finger.client_x, finger.client_y)
  if control.contains(under_finger) { control.as<HTMLElement>() } else { none }
}

action click(control: HTMLElement) {
  overlap if running

  await control.click()
}
