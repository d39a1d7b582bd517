// What other fingers can do while a thumb is down.
import test_tabs { BrowserTab, css, role, wait }
import ./touching { hold_right, start_by_touch, tap_with_another_finger }

with test_tabs

fn clock_and_bar(tab: BrowserTab) -> (Text, Text) {
  bar = tab.attribute(css("i.her"), "style") else panic("her dot has a place")
  (tab.texts(role(:timer))[0], bar.replace("left: ", "").replace(";", ""))
}

// In 18 ticks she covers 2.1 m in the air, where she would cover 2.3 m, or 0.8%, on the ground.
test "Pause and Start again each act once while a thumb holds Right" {
  tab = start_by_touch(360, 700)
  hold_right(tab)
  wait(500ms)
  tap_with_another_finger(tab, "Pause")
  wait(1s)
  expect tab.is_visible("Paused") and clock_and_bar(tab) == ("0.50", "1.5%")
  tap_with_another_finger(tab, "Start over")
  expect not tab.is_visible("Paused") and clock_and_bar(tab) == ("0.00", "0%")
  tab.finger_up()
  hold_right(tab)
  wait(500ms)
  tap_with_another_finger(tab, "Start again")
  wait(1s)
  expect clock_and_bar(tab) == ("0.00", "0%")
  tap_with_another_finger(tab, css(".jump"))
  wait(300ms)
  expect clock_and_bar(tab) == ("0.30", "0.7%")
}
