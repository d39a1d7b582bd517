// What other fingers can do while a thumb is down.
import test_tabs { BoundingBox, BrowserTab, css, role, wait }
import ./play/controls { Button }
import ./picture/camera { Camera, Focus }
import ./playing { play, way_through }
import ./touching {
  hold_right, open_phone, show_pads, slide_thumb, start_by_touch, tap_with_another_finger,
  thumb_on_dialog,
}

with test_tabs

fn clock_and_bar(tab: BrowserTab) -> (Text, Text) {
  bar = tab.attribute(css("i.her"), "style") else panic("her dot has a place")
  (tab.texts(role(:timer))[0], bar.replace("left: ", "").replace(";", ""))
}

// In 18 ticks she covers 2.1 m in the air, where she would cover 2.3 m, or 0.8%, on the ground.
test "Pause and Start again each act once while a thumb holds Right" {
  tab = start_by_touch(360, 700)
  hold_right(tab)
  wait(500ms)
  tap_with_another_finger(tab, "Pause")
  wait(1s)
  expect tab.is_visible("Paused") and clock_and_bar(tab) == ("0.50", "1.5%")
  tap_with_another_finger(tab, "Start over")
  expect not tab.is_visible("Paused") and clock_and_bar(tab) == ("0.00", "0%")
  tab.finger_up()
  hold_right(tab)
  wait(500ms)
  tap_with_another_finger(tab, "Start again")
  wait(1s)
  expect clock_and_bar(tab) == ("0.00", "0%")
  tap_with_another_finger(tab, css(".jump"))
  wait(300ms)
  expect clock_and_bar(tab) == ("0.30", "0.7%")
}

// This goes through every screen but the result, and has every kind of control.
const tour: List<Text> = [
  "Pause",
  "Ghosts",
  css("label", text: "Sound"),
  "Ghosts",
  "Go on",
  "Start again",
  "Pause",
  "Start over",
  "Pause",
  "Choose a street",
  "Next street",
  "Previous street",
  "How to play",
  "Blue lamp",
  "Got it",
  "Best times",
  "Close",
  "Watch the lamplighter",
  "Back",
  "Watch the lamplighter",
  "Your turn",
  "Pause",
  "Choose a street",
  "Tonight's street",
  "Street number",
  "Run home",
]

// A thumb that slides over the street could be taken for a scroll.
type Thumb = up | on_a_pad | sliding_on_the_street

fn screens_of_tour(thumb: Thumb) -> List<Text> {
  tab = start_by_touch(360, 900, browser: thumb.name)
  if thumb == :on_a_pad { hold_right(tab) }
  if thumb == :sliding_on_the_street {
    tab.finger_down(css("canvas"), 100.0, 300.0)
    tab.finger_move(css("canvas"), 100.0, 400.0)
  }

  tap_with_another_finger(tab, css(".jump"))
  expect tab.count(css(".held")) == if thumb == :on_a_pad { 1 } else { 0 }
  wait(100ms)
  expect tab.texts(role(:timer)) == ["0.10"]
  tap_with_another_finger(tab, "Start again")
  var screens = List<Text>()
  for control in tour {
    tap_with_another_finger(tab, control)
    wait(600ms)
    screens.push(tab.screen())
    if control == "Street number" { expect tab.is_focused(control) }
  }

  tab.close()
  screens
}

test "wherever a thumb is, each control does for another finger just what it does with none down" {
  set_time_limit(240s)
  usual = screens_of_tour(:up)
  for thumb in [Thumb.on_a_pad, :sliding_on_the_street] {
    for i, screen in screens_of_tour(thumb) {
      expect (thumb, tour[i], screen) == (thumb, tour[i], usual[i])
    }
  }
}

test "a tap counts though a thumb lands in the middle of it, but not if it slides off its button" {
  tab = start_by_touch(360, 700)
  tab.finger_down("Pause", 20.0, 20.0, finger: 2)
  hold_right(tab)
  tab.finger_move("Pause", 20.0, 120.0, finger: 2)
  tab.finger_up(finger: 2)
  expect not tab.is_visible("Paused")
  tab.finger_up()
  tab.finger_down("Pause", 20.0, 20.0, finger: 2)
  hold_right(tab)
  tab.finger_up()
  tab.finger_up(finger: 2)
  expect tab.is_visible("Paused")
}

test "the result's buttons work for another finger, with a thumb held through the door" {
  set_time_limit(480s)
  route = way_through(1).route
  tab = start_by_touch(360, 700)
  play(tab, route[..2436])
  show_pads(tab)
  hold_right(tab)
  wait(2s)
  expect tab.is_visible("Home before dawn")
  tap_with_another_finger(tab, "Run again")
  expect tab.count(role(:dialog)) == 0 and clock_and_bar(tab) == ("0.00", "0%")
}

test "a pinch on a button of the menu isn't a tap" {
  tab = open_phone(360, 700)
  tab.finger_down("Run home", 140.0, 24.0)
  tab.finger_down("Run home", 180.0, 24.0, finger: 2)
  tab.finger_move("Run home", 260.0, 24.0, finger: 2)
  tab.finger_up(finger: 2)
  tab.finger_up()
  expect tab.is_visible("Run home")
}

const right_pad = ".steer span:last-child"

// Whether her white coat is drawn 0.7 m above the first corner.
fn is_standing_at_start(tab: BrowserTab, width: Int = 360, height: Int = 700) -> Bool {
  camera = Camera.on(Focus {}, width, height)
  (x, y) = (F64(-camera.view.left) * camera.scale, F64(camera.view.top - 700) * camera.scale)
  pixel = tab.color_at(css("canvas"), x, y)
  [pixel.r, pixel.g, pixel.b].all(it => it > 200)
}

// Pauses at 1.00 s, puts a thumb where this pad was, and goes on.
fn go_on_with_thumb_on(pad: Str) -> BrowserTab {
  tab = start_by_touch(360, 700)
  place = tab.bounding_box(css(pad))
  tab.tap(css(".jump"))
  wait(1s)
  tab.tap("Pause")
  thumb_on_dialog(tab, place)
  wait(1s)
  expect tab.is_visible("Paused") and clock_and_bar(tab) == ("1.00", "0%")
  tap_with_another_finger(tab, "Go on")
  tab
}

// She runs 375 + 25 × 150 = 4125 mm in 30 ticks.
test "she runs on from a pause with a thumb where the Right pad was" {
  tab = go_on_with_thumb_on(right_pad)
  wait(500ms)
  expect clock_and_bar(tab) == ("1.50", "1.5%")
}

test "she stays standing after a pause with a thumb where the jump pad was" {
  tab = go_on_with_thumb_on(".jump span")
  wait(100ms)
  expect clock_and_bar(tab) == ("1.10", "0%") and is_standing_at_start(tab)
  wait(400ms)
  expect clock_and_bar(tab) == ("1.50", "0%") and is_standing_at_start(tab)
}

// Whether she is ahead of the start, behind it or standing there, and what's in the jar.
fn state_of(tab: BrowserTab, width: Int, height: Int) -> (Text, Bool, List<Text>) {
  (clock_and_bar(tab).1, is_standing_at_start(tab, width, height), tab.texts(css(".jar")))
}

// What a key that went down in a pause has done, half a second after it.
table state_after(button: Button) -> (Text, Bool, List<Text>) {
  :right        => ("1.5%", false, ["Jar: empty"])
  :left         => ("0%", false, ["Jar: empty"])
  :jump or :jar => ("0%", true, ["Jar: empty"])
}

table pad_of(button: Button) -> Str {
  :left  => ".steer span:first-child"
  :right => right_pad
  :jump  => ".jump span"
  :jar   => ".jar-pad span"
}

// On these screens, some of the pads' places are under the pause's own box.
test "a thumb that lands on any pad's place in a pause counts as its key would, by touch or by P" {
  set_time_limit(240s)
  (width, height) = each((320, 553), (568, 320))
  tab = start_by_touch(width, height)
  tab.press("g")
  for button in Button.all {
    for is_by_key in [false, true] {
      show_pads(tab)
      tab.tap("Start again")
      place = tab.bounding_box(css(pad_of(button)))
      tab.tap(css(".jump"))
      wait(600ms)
      if is_by_key { tab.press("p") } else { tab.tap("Pause") }
      thumb_on_dialog(tab, place)

      // No thumb is quite still.
      slide_thumb(tab, BoundingBox { ..place, y: place.y - 25.0 })
      if is_by_key { tab.press("p") } else { tap_with_another_finger(tab, "Go on") }
      wait(500ms)
      expect (button, is_by_key, state_of(tab, width, height))
        == (button, is_by_key, state_after(button))
      tab.finger_up()
    }
  }
}

test "a thumb may slide from Left to Right in a pause or after it, and stops counting once lifted" {
  set_time_limit(120s)
  (lands_in_pause, slides_in_pause) =
    each((false, false), (false, true), (true, false), (true, true))
  tab = start_by_touch(360, 700)
  (left, right) = (tab.bounding_box(css(pad_of(:left))), tab.bounding_box(css(right_pad)))
  if lands_in_pause { tab.press("right") } else { tab.finger_down(css(".steer"), 40.0, 70.0) }
  tap_with_another_finger(tab, "Pause")
  if lands_in_pause { thumb_on_dialog(tab, left) }
  if slides_in_pause { slide_thumb(tab, right) }
  tap_with_another_finger(tab, "Go on")
  if not slides_in_pause { slide_thumb(tab, right) }
  wait(500ms)
  expect clock_and_bar(tab) == ("0.50", "1.5%")

  // She takes 375 mm to stop.
  tab.finger_up()
  wait(500ms)
  expect clock_and_bar(tab) == ("1.00", "1.6%")
}

test "a thumb that lands in a pause and is gone again before it ends doesn't count" {
  tab = start_by_touch(360, 700)
  place = tab.bounding_box(css(right_pad))
  tab.tap(css(".jump"))
  tab.tap("Pause")
  thumb_on_dialog(tab, place)
  tap_with_another_finger(tab, "Sound")
  if each(true, false) { tab.finger_up() } else { tab.cancel_touch() }
  tab.tap("Go on")
  wait(500ms)
  expect clock_and_bar(tab) == ("0.50", "0%")
}
