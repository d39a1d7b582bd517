// What the page's words leave in sight.
import test_tabs { BoundingBox, BrowserTab, css, role, wait }
import ./picture/camera { Camera, Focus }
import ./play/hints { Hint }
import ./playing { fall_with_full_jar, play, way_through }
import ./rules/rect { Rect, meter }
import ./rules/run { Run }
import ./rules/runner { Keys }
import ./streets/plan
import ./touching { hold_right, show_pads, start_by_touch }

with test_tabs

// Where a part of the street is in the window.
fn box_of(rect: Rect, camera: Camera) -> BoundingBox {
  BoundingBox {
    x: F64(rect.left - camera.view.left) * camera.scale,
    y: F64(camera.view.top - rect.top) * camera.scale,
    width: F64(rect.right - rect.left) * camera.scale,
    height: F64(rect.top - rect.bottom) * camera.scale,
  }
}

// All of it has to be in the window, and clear of the clock and the controls.
fn expect_advice_to_fit(tab: BrowserTab, width: Int, height: Int) {
  box = tab.bounding_box(css(".advice p"))
  expect 0.0 <= box.x and box.x + box.width <= F64(width)
  expect 0.0 <= box.y and box.y + box.height <= F64(height)
  others = tab.bounding_boxes(css(".clock, .jar span, button, .steer, .jump, .jar-pad"))
  expect (width, height, others.filter(it => it.overlaps(box))) == (width, height, [])
}

// She has got there by these keys on street 1. A surface counts whole if any of it is within 3 m.
fn expect_her_in_sight(tab: BrowserTab, width: Int, height: Int, route: [Keys]) {
  street = plan.street_for(1)
  var run = Run {}, focus = Focus {}
  for keys in route {
    run.step(street, keys)
    focus.follow(run.runner.body)
  }

  (body, reach) = (run.runner.body, 3 * meter)
  near = Rect {
    left: body.left - reach,
    right: body.right + reach,
    bottom: body.bottom - reach,
    top: body.top + reach,
  }

  needed = [body] + street.surfaces.map(it => it.rect).filter(it => it.overlaps(near))
  advice = tab.bounding_box(css(".advice p"))
  hidden = needed.filter(it => box_of(it, Camera.on(focus, width, height)).overlaps(advice))
  expect (width, height, hidden) == (width, height, [])
  expect_advice_to_fit(tab, width, height)
}

test "on a small phone, neither the first line nor the hint about throwing hides her paving" {
  (width, height) = each((375, 553), (320, 568), (568, 320))
  tab = start_by_touch(width, height)
  expect tab.has_text(role(:status), "The clock starts when you move.")
  expect_her_in_sight(tab, width, height, [])
  hold_right(tab)
  wait(500ms)
  tab.finger_up()
  wait(2500ms)
  tab.tap(css(".jar-pad"))
  wait(500ms)
  expect tab.texts(role(:timer)) == ["3.50"] and tab.has_text(role(:status), Hint.throwing.words)
  expect_her_in_sight(tab, width, height, fall_with_full_jar()[..210])
}

test "the hint about the lamps leaves her in sight in the subway" {
  set_time_limit(120s)
  route = way_through(1).route[..360]
  tab = start_by_touch(667, 375)
  play(tab, route)
  show_pads(tab)
  expect tab.texts(role(:timer)) == ["6.00"] and tab.texts(role(:status)) == [Hint.lamps.words]
  for (width, height) in [(667, 375), (800, 360), (844, 390), (360, 640)] {
    tab.resize(width, height)
    expect_her_in_sight(tab, width, height, route)
  }
}
