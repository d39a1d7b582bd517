// The table of best times, for a player who has many.
import test_tabs { BrowserTab, css, role, wait }
import ./playing { open_game, way_through }
import ./rules/route

with test_tabs

// Street 1, which is open, has no best.
fn open_with_bests(last: Int) -> BrowserTab {
  var entries = List<Text>()
  for number in reverse 2..=last {
    entries.push("[{number},\"{route.spell(way_through(number).route)}\"]")
  }

  tab = open_game("/")
  tab.store(:local, "best-runs", `{"routes":[` + entries.join(",") + "]}")
  tab
}

test "a long list opens at its top" {
  set_time_limit(120s)
  tab = open_with_bests(9)
  tab.resize(667, 340)
  tab.click("Best times")
  wait(500ms)
  expect tab.bounding_box(role(:heading, "Best times")).y > 0.0
}

// This closes the dialog afterward.
fn expect_title_and_focus_in_sight(tab: BrowserTab) {
  wait(500ms)
  frame = tab.bounding_box(role(:dialog))
  for part in tab.bounding_boxes(css("dialog h2, dialog th, dialog :focus")) {
    expect frame.y <= part.y and part.y + part.height <= frame.y + frame.height
  }

  tab.press("escape")
}

test "on a small screen, a dialog opens with its title and its focus in sight" {
  set_time_limit(120s)
  tab = open_with_bests(13)
  for (width, height) in [(320, 568), (667, 340), (568, 280)] {
    tab.resize(width, height)
    for sheet in ["How to play", "Best times"] {
      tab.click(sheet)
      expect_title_and_focus_in_sight(tab)
    }

    tab.click("Run home")
    tab.click("Pause")
    expect_title_and_focus_in_sight(tab)
    tab.press("escape")
  }
}

// A test's clock stands still while the page works, so rows that appear together are one stall.
test "the list fills from the top, and the page is free between one run's replay and the next" {
  set_time_limit(120s)
  tab = open_with_bests(6)
  tab.click("Best times")
  var listed = 0
  for _ in 0..20 {
    numbers = tab.texts(css("td:nth-child(2)")).filter(it => not it.is_empty())
    expect numbers.size <= listed + 1
    expect numbers == List.filled_by(numbers.size, i => "{i + 2}")
    listed = numbers.size
    wait(1ms)
  }

  expect listed == 5
}
