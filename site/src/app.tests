import test_tabs { TestColor, css, open_blank_tab, open_tab, role, wait }
import ./playing { open_game, play, way_through }
import ./rules/route

with test_tabs

test "a red awning is drawn black under the green sign, and a green one green" {
  tab = open_blank_tab()
  tab.resize(1600, 950)
  tab.visit("/")

  // A meter is 50 pixels, the start is at x = 600, and the pavement is at y = 720.
  expect tab.color_at(css("canvas"), 755.0, 630.0) == TestColor { r: 52, g: 235, b: 130, a: 255 }
  expect [580.0, 630.0].any(y => tab.color_at(css("canvas"), 1020.0, y) == TestColor { a: 255 })
}

test "the clock waits for her first step" {
  tab = open_tab("/")
  tab.set_frame_rate(10)
  tab.click("Run")
  wait(1s)
  expect tab.texts(role(:timer)) == ["0.00"]
  tab.key_down("right")
  wait(500ms)
  expect tab.texts(role(:timer)) == ["0.50"]
}

test "a run that gets home is saved, key for key" {
  set_time_limit(120s)
  way = way_through(2)
  tab = open_game("/?street=2")
  tab.click("Run")
  play(tab, way.route)
  expect tab.texts(role(:timer)) == [timing.seconds(way.ticks())]
  expect tab.stored(:local, "best-runs") == `{"routes":[[2,"` + route.spell(way.route) + `"]]}`
}
