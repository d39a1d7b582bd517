// Keys that are down while the run is paused or started again.
import test_tabs { BrowserTab, css, role, wait }
import ./playing { open_game }

with test_tabs

fn start_run() -> BrowserTab {
  tab = open_game("/")
  tab.click("Run home")
  tab
}

fn clock_and_bar(tab: BrowserTab) -> (Text, Text) {
  bar = tab.attribute(css("i.her"), "style") else panic("her dot has a place")
  (tab.texts(role(:timer))[0], bar.replace("left: ", "").replace(";", ""))
}

// She runs 375 + 37 × 150 = 5925 mm in 42 ticks, of the 272.5 m to the door.
test "a key that's held through a pause still counts" {
  tab = start_run()
  tab.key_down("right")
  wait(300ms)
  tab.press("p")
  wait(1s)
  tab.press("p")
  wait(400ms)
  expect clock_and_bar(tab) == ("0.70", "2.1%")
}

// In 18 ticks she covers 2.1 m in the air, where she would cover 2.3 m, or 0.8%, on the ground.
test "after R, the clock waits for a new press, and then a key that was already down counts" {
  tab = start_run()
  tab.key_down("right")
  wait(300ms)
  tab.press("r")
  tab.key_repeat("right")
  wait(1s)
  expect clock_and_bar(tab) == ("0.00", "0%")
  tab.key_down("space")
  wait(300ms)
  expect clock_and_bar(tab) == ("0.30", "0.7%")
}
