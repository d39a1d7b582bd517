// What the page's words leave in sight.
import test_tabs { BoundingBox, BrowserTab, css, role, wait }
import ./picture/camera { Camera, Focus, ceiling }
import ./play/hints { Hint }
import ./playing { fall_with_full_jar, jar_frame, play, save_route, way_through }
import ./rules/rect { Rect, meter }
import ./rules/run { Run }
import ./rules/runner { Keys }
import ./streets/plan { Number }
import ./touching { hold_right, open_phone, show_pads, start_by_touch }

with test_tabs

// Where a part of the street is in the window.
fn box_of(rect: Rect, camera: Camera) -> BoundingBox {
  BoundingBox {
    x: F64(rect.left - camera.view.left) * camera.scale,
    y: F64(camera.view.top - rect.top) * camera.scale,
    width: F64(rect.right - rect.left) * camera.scale,
    height: F64(rect.top - rect.bottom) * camera.scale,
  }
}

fn expect_in_the_window(tab: BrowserTab, things: Str, width: Int, height: Int) {
  for box in tab.bounding_boxes(css(things)) {
    expect 0.0 <= box.x and box.x + box.width <= F64(width)
    expect 0.0 <= box.y and box.y + box.height <= F64(height)
  }
}

// It mustn't cover the clock or a control, or push one out of the window.
fn expect_advice_to_fit(tab: BrowserTab, width: Int, height: Int) {
  expect_in_the_window(tab, ".advice p, .clock, button", width, height)
  box = tab.bounding_box(css(".advice p"))
  others = tab.bounding_boxes(css(".clock, .jar span, button, .steer, .jump, .jar-pad"))
  expect (width, height, others.filter(it => it.overlaps(box))) == (width, height, [])
}

// She has got there by these keys. A surface counts whole if any of it is within 3 m.
fn expect_her_in_sight(
  tab: BrowserTab,
  width: Int,
  height: Int,
  route: [Keys],
  number: Number = 1,
) {
  street = plan.street_for(number)
  var run = Run {}, focus = Focus {}
  for keys in route {
    run.step(street, keys)
    focus.follow(run.runner.body)
  }

  (body, reach) = (run.runner.body, 3 * meter)
  near = Rect {
    left: body.left - reach,
    right: body.right + reach,
    bottom: body.bottom - reach,
    top: body.top + reach,
  }

  needed = [body] + street.surfaces.map(it => it.rect).filter(it => it.overlaps(near))
  advice = tab.bounding_box(css(".advice p"))
  hidden = needed.filter(it => box_of(it, Camera.on(focus, width, height)).overlaps(advice))
  expect (width, height, hidden) == (width, height, [])
  expect_advice_to_fit(tab, width, height)
}

test "on a small phone, neither the first line nor the hint about throwing hides her paving" {
  (width, height) = each((375, 553), (320, 568), (568, 320))
  tab = start_by_touch(width, height)
  expect tab.has_text(role(:status), "The clock starts when you move.")
  expect_her_in_sight(tab, width, height, [])
  hold_right(tab)
  wait(500ms)
  tab.finger_up()
  wait(2500ms)
  tab.tap(css(".jar-pad"))
  wait(500ms)
  expect tab.texts(role(:timer)) == ["3.50"] and tab.has_text(role(:status), Hint.throwing.words)
  expect_her_in_sight(tab, width, height, fall_with_full_jar()[..210])
}

test "the hint about the lamps leaves her in sight in the subway" {
  set_time_limit(120s)
  route = way_through(1).route[..360]
  tab = start_by_touch(667, 375)
  play(tab, route)
  show_pads(tab)
  expect tab.texts(role(:timer)) == ["6.00"] and tab.texts(role(:status)) == [Hint.lamps.words]
  for (width, height) in [(667, 375), (800, 360), (844, 390), (360, 640)] {
    tab.resize(width, height)
    expect_her_in_sight(tab, width, height, route)
  }
}

// The smallest screens, some common ones, and those on either side of each change of layout.
const screens: List<(Int, Int)> = [
  (320, 553), (375, 553), (442, 553), (443, 553), (600, 553), (360, 640), (390, 844), (600, 750),
  (600, 749), (568, 320), (601, 320), (667, 375), (844, 390), (1400, 320), (700, 500), (601, 701),
  (740, 700), (740, 701), (768, 1024), (1024, 768), (1280, 720), (1920, 1080),
]

// Neither she nor any surface is ever drawn above the ceiling, which camera.stet proves. So words
// that are up there hide nothing, wherever she is. The margin is for her scarf and her outline.
fn expect_in_the_sky(tab: BrowserTab, words: Str, width: Int, height: Int) {
  line = Rect { left: 0, right: 0, bottom: ceiling, top: ceiling + 100 }
  lowest = box_of(line, Camera.on(Focus {}, width, height)).y
  too_low = tab.bounding_boxes(css(words)).filter(it => it.y + it.height > lowest)
  expect (width, height, too_low) == (width, height, [])
}

// Calls `check` on each screen, first as it's played by keys and then by touch.
fn on_every_screen(tab: BrowserTab, check: fn(Int, Int)) {
  for is_by_touch in [false, true] {
    if is_by_touch { show_pads(tab) } else { tab.press("x") }
    for (width, height) in screens {
      tab.resize(width, height)
      check(width, height)
    }
  }
}

// Keys that bring the hint up on street 1.
fn way_to(hint: Hint) -> List<Keys> {
  (still, left, right) = (Keys {}, Keys { steer: :left }, Keys { steer: :right })
  match hint {
    :falling => List.filled(54, right) + List.filled(60, still)
    :climbing => List.filled(24, left) + List.filled(30, Keys { ..left, is_jumping: true })
    :lamps => way_through(1).route[..360]
    :waiting => jar_frame() + List.filled(198, still) + List.filled(30, right)
    :daylight => List.filled(6, left) + List.filled(3600, still)
    :borrowing => fall_with_full_jar()[..180]
    :throwing => fall_with_full_jar()[..210]
  }
}

test "on any screen, each hint and the clock are above all that she could need to see" {
  set_time_limit(480s)
  hint = each(Hint.all)
  tab = start_by_touch(320, 553)
  play(tab, way_to(hint))
  expect tab.has_text(role(:status), hint.words)
  on_every_screen(tab, (width, height) => {
    expect_in_the_sky(tab, ".advice p, .clock", width, height)
    expect_advice_to_fit(tab, width, height)
  })
}

test "on any screen, the first line leaves her in sight, and the name and best are in the sky" {
  set_time_limit(240s)
  longest_name: Number = 999_935
  tab = open_phone(320, 553)
  tab.visit("/?street={longest_name}")
  save_route(tab, longest_name, way_through(longest_name).route)
  tab.click("Run home")
  expect tab.texts(css("h1")) == ["Bellwether Passage No. 999935"] and tab.count(css("p.best")) == 1
  on_every_screen(tab, (width, height) => {
    expect_in_the_sky(tab, ".where, .clock", width, height)
    expect_her_in_sight(tab, width, height, [], number: longest_name)
  })
}

test "on any screen, the wider buttons for watching the lamplighter fit beside the clock" {
  set_time_limit(120s)
  tab = open_phone(320, 553)
  tab.tap("Watch the lamplighter")
  for (width, height) in screens {
    tab.resize(width, height)
    expect_in_the_window(tab, ".where, .clock, button", width, height)
  }
}
