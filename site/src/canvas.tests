// Reads the picture back, pixel by pixel.
import test_tabs { BrowserTab, TestColor, css, open_blank_tab, role, wait }
import ./ghosts/search
import ./playing { play, save_route, way_through }
import ./rules/run { Run }
import ./rules/runner { Keys }
import ./rules/street { Street }
import ./streets/plan

with test_tabs

const black = TestColor { a: 255 }
const red = TestColor { r: 255, g: 66, b: 88, a: 255 }
const green = TestColor { r: 52, g: 235, b: 130, a: 255 }
const blue = TestColor { r: 72, g: 128, b: 255, a: 255 }

// In this window a meter is 20 pixels, the runner is at x = 240, and the pavement is at y = 288.
fn start_run() -> BrowserTab {
  tab = open_blank_tab()
  tab.resize(640, 380)
  tab.set_frame_rate(10)
  tab.visit("/")
  wait(200ms)
  tab.click("Run home")
  tab.press("g")
  wait(100ms)
  tab
}

// The place is in millimeters ahead of the runner, and above the pavement.
fn color_at(tab: BrowserTab, ahead: Int, height: Int) -> TestColor {
  tab.color_at(css("canvas"), F64(240 + ahead / 50), F64(288 - height / 50))
}

fn expect_black_just_where_open(tab: BrowserTab, street: Street, run: Run) {
  in_sight = street.surfaces.filter(it => -11_000 < it.rect.left - run.runner.x() < 18_000)
  expect in_sight.size > 10
  for surface in in_sight {
    shown = color_at(tab, surface.rect.left + 500 - run.runner.x(), surface.rect.top - 250)
    if run.scene(street).is_solid(surface) {
      expect max(shown.r, max(shown.g, shown.b)) > 150
    } else {
      expect shown == black
    }
  }
}

// The market has a green awning from 2.5 m, a red one from 6.5 m, and blue paving. Its roof is red.
test "the picture follows the light, as a sign goes out and dawn comes to the roof" {
  set_time_limit(120s)
  street = plan.street_for(1)
  tab = start_run()
  expect color_at(tab, 3100, 1750) == green and color_at(tab, 8000, 1750) == black
  expect color_at(tab, 4500, -250) == blue and color_at(tab, 4000, 8750) == black
  expect_black_just_where_open(tab, street, Run {})

  // Dawn comes to 9 m after 22.5 seconds.
  tab.press("space")
  wait(22_400ms)
  expect color_at(tab, 4500, -250) == black and color_at(tab, 4000, 8750) == black
  wait(200ms)
  expect color_at(tab, 4000, 8750) == red
  expect color_at(tab, 3100, 1750) == green and color_at(tab, 8000, 1750) == black
  expect_black_just_where_open(tab, street, Run { tick: 1356 })
}

// Follows the lamplighter until standing still would leave her in a gate when its light comes.
fn stop_in_a_gate(street: Street) -> (List<Keys>, Run) {
  way = way_through(1).route
  var run = Run {}
  for tick, keys in way {
    if tick % search.stride == 0 {
      var stopped = run
      for _ in 0..120 { stopped.step(street, Keys {}) }
      is_waiting =
        street.surfaces.any(it => it.kind == :shutter and stopped.scene(street).is_waiting(it))
      if is_waiting { return (way[..tick] + List.filled(120, Keys {}), stopped) }
    }

    run.step(street, keys)
  }

  panic("she can't stop in any gate")
}

test "a gate that's waiting for her is still drawn black" {
  set_time_limit(120s)
  street = plan.street_for(1)
  (keys, run) = stop_in_a_gate(street)
  tab = start_run()
  play(tab, keys)
  expect_black_just_where_open(tab, street, run)
}

test "her best run's ghost is drawn where that run was at the same time" {
  set_time_limit(120s)
  way = way_through(1)
  tab = start_run()
  save_route(tab, 1, way.route)
  tab.press("space")
  wait(1s)
  ghost = way.poses[60]
  without = color_at(tab, ghost.x(), ghost.body.bottom + 850)
  tab.click("Pause")
  tab.click("Ghosts")
  wait(100ms)
  tab.click("Go on")
  shown = color_at(tab, ghost.x(), ghost.body.bottom + 850)
  expect tab.texts(role(:timer)) == ["1.00"]
  expect shown.r + shown.g + shown.b > without.r + without.g + without.b + 150

  // The lamplighter may be in the same place, but she's gold.
  expect shown.b > shown.r + 20
}
