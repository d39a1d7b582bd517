// Helpers that play the page by touch.
import test_tabs { BoundingBox, BrowserTab, css, open_blank_tab, role, wait }

pub fn open_phone(width: Int, height: Int, browser: Str = "tab") -> BrowserTab {
  tab = open_blank_tab(browser)
  tab.add_touch_screen()
  tab.resize(width, height)
  tab.set_frame_rate(10)
  tab.visit("/")
  wait(200ms)
  tab
}

pub fn start_by_touch(width: Int, height: Int, browser: Str = "tab") -> BrowserTab {
  tab = open_phone(width, height, browser)
  tab.tap("Run home")
  tab
}

pub fn hold_right(tab: BrowserTab) { tab.finger_down(css(".steer"), 150.0, 70.0) }

// A touch brings the pads back after a key.
pub fn show_pads(tab: BrowserTab) { tab.tap(css("canvas")) }

// The thumb is finger 1.
pub fn tap_with_another_finger(tab: BrowserTab, target: Str) {
  box = tab.bounding_box(target)
  tab.finger_down(target, box.width / 2.0, box.height / 2.0, finger: 2)
  tab.finger_up(finger: 2)
}

// The middle of a place in the window, as a point of this element.
fn point_in(tab: BrowserTab, target: Str, place: BoundingBox) -> (F64, F64) {
  box = tab.bounding_box(target)
  (place.x + place.width / 2.0 - box.x, place.y + place.height / 2.0 - box.y)
}

// Everything outside an open dialog counts as part of it.
pub fn thumb_on_dialog(tab: BrowserTab, place: BoundingBox) {
  (x, y) = point_in(tab, role(:dialog), place)
  tab.finger_down(role(:dialog), x, y)
}

pub fn slide_thumb(tab: BrowserTab, place: BoundingBox) {
  front = if tab.count(role(:dialog)) == 0 { css("canvas") } else { role(:dialog) }
  (x, y) = point_in(tab, front, place)
  tab.finger_move(front, x, y)
}
