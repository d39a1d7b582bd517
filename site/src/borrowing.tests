// Using the jar on the page. The street is number 1, where she starts under the blue OPEN sign.
import test_tabs { BrowserTab, css, role, wait }
import ./playing { open_game }

with test_tabs

fn start_run() -> BrowserTab {
  tab = open_game("/")
  tab.click("Run home")
  tab
}

fn clock_and_jar(tab: BrowserTab) -> (Text, Text) {
  (tab.texts(role(:timer))[0], tab.texts(css(".jar"))[0])
}

test "a press starts the clock and borrows, and throws nothing however long it's held" {
  key = each("down", "s")
  tab = start_run()
  expect clock_and_jar(tab) == ("0.00", "Jar: empty")
  tab.key_down(key)
  for _ in 0..5 {
    wait(100ms)
    tab.key_repeat(key)
  }

  expect clock_and_jar(tab) == ("0.50", "Jar: blue")
  tab.key_up(key)
  tab.press(key)
  wait(100ms)
  expect clock_and_jar(tab) == ("0.60", "Jar: empty")
}

test "a press just before a pause acts afterward, and one that's held from a pause or R doesn't" {
  tab = start_run()
  tab.press("down")
  tab.press("p")
  tab.key_down("s")
  tab.press("p")
  tab.key_repeat("s")
  wait(200ms)
  expect clock_and_jar(tab) == ("0.20", "Jar: blue")
  tab.press("down")
  tab.press("r")
  tab.key_repeat("s")
  tab.press("space")
  wait(200ms)
  expect clock_and_jar(tab) == ("0.20", "Jar: empty")
}

test "the lamplighter has no jar" {
  tab = open_game("/")
  tab.click("Watch the lamplighter")
  tab.press("down")
  wait(200ms)
  expect tab.texts(role(:timer)) == ["0.20"] and tab.count(css(".jar")) == 0
}
