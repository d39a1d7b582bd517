import test_tabs { BrowserTab, css, role, wait }
import ./rules/color
import ./rules/runner { Keys }
import ./touching { open_phone }
import ./viewing { Viewer, brightness, hue }

with test_tabs

test "one thumb slides from left to right while the other jumps" {
  tab = open_phone(360, 700)
  tab.tap("Run home")
  tab.finger_down(css(".steer"), 40.0, 70.0)
  expect tab.count(css(".steer span:first-child.held")) == 1
  tab.finger_move(css(".steer"), 150.0, 70.0)
  tab.finger_down(css(".jump"), 50.0, 70.0, finger: 2)
  expect tab.count(css(".steer span:last-child.held")) == 1 and tab.count(css(".held")) == 2

  // In the air she gains 16 mm a tick, so in 18 ticks she covers 2.1 m of the 272.5 m.
  wait(300ms)
  expect tab.attribute(css("i.her"), "style") == "left: 0.7%;"
  tab.finger_up(finger: 2)
  expect tab.count(css(".held")) == 1
  tab.cancel_touch()
  expect tab.count(css(".held")) == 0
}

test "the pads are only there for fingers" {
  tab = open_phone(360, 700)
  tab.tap("Run home")
  expect tab.count(css(".pads")) == 1
  tab.press("right")
  expect tab.count(css(".pads")) == 0
}

test "she stops when the thumb is lifted, though a key has hidden the pads" {
  tab = open_phone(360, 700)
  tab.tap("Run home")
  tab.finger_down(css(".steer"), 150.0, 70.0)
  tab.press("m")
  tab.finger_up()
  wait(500ms)
  expect tab.attribute(css("i.her"), "style") == "left: 0%;"
}

type Interruption = a_key | a_touch | a_pause | a_restart | another_tab | a_turn

fn interrupt(tab: BrowserTab, by: Interruption) {
  match by {
    :a_key => tab.press("g")
    :a_touch => {
      tab.finger_down(css("canvas"), 180.0, 200.0, finger: 2)
      tab.finger_up(finger: 2)
    }
    :a_pause => tab.press("p")
    :a_restart => tab.press("r")
    :another_tab => {
      tab.hide()
      tab.show()
    }
    :a_turn => tab.resize(700, 360)
  }
}

// The cases share a tab, since opening one takes longer than any of them.
test "a key or a thumb that's let go stops her, whatever happened while it was down" {
  set_time_limit(120s)
  tab = open_phone(360, 700)
  tab.tap("Run home")
  for by in Interruption.all {
    for is_thumb in [true, false] {
      tab.resize(360, 700)
      tab.tap("Start again")
      if is_thumb { tab.finger_down(css(".steer"), 150.0, 70.0) } else { tab.key_down("right") }
      interrupt(tab, by)
      if is_thumb { tab.finger_up() } else { tab.key_up("right") }
      if tab.is_visible("Paused") { tab.tap("Go on") }
      tab.press("space")
      wait(300ms)
      expect tab.texts(role(:timer)) == ["0.30"]
      expect (by, is_thumb, tab.attribute(css("i.her"), "style")) == (by, is_thumb, "left: 0%;")
    }
  }
}

test "a key or a thumb that stays down counts, whatever happened but leaving the window" {
  set_time_limit(120s)
  tab = open_phone(360, 700)
  tab.tap("Run home")
  for by in Interruption.all {
    for is_thumb in [true, false] {
      tab.resize(360, 700)
      tab.tap("Start again")
      if is_thumb { tab.finger_down(css(".steer"), 150.0, 70.0) } else { tab.key_down("right") }
      interrupt(tab, by)
      if tab.is_visible("Paused") { tab.press("p") }
      tab.press("space")
      wait(300ms)
      bar = if by == :another_tab { "left: 0%;" } else { "left: 0.7%;" }
      expect (by, is_thumb, tab.attribute(css("i.her"), "style")) == (by, is_thumb, bar)
      if is_thumb { tab.finger_up() } else { tab.key_up("right") }
    }
  }
}

test "every control of the menu is on a small screen, whichever way up it is" {
  (width, height) = each((320, 568), (667, 340))
  tab = open_phone(width, height)
  title = tab.bounding_box(css(".menu header p"))
  for box in tab.bounding_boxes(role(:button)) {
    expect 0.0 <= box.x and box.x + box.width <= F64(width)
    expect title.y + title.height <= box.y and box.y + box.height <= F64(height)
  }
}

test "the jar's pad borrows while another thumb holds Right" {
  tab = open_phone(390, 800)
  tab.tap("Run home")
  tab.finger_down(css(".steer"), 150.0, 70.0)
  wait(100ms)
  tab.finger_down(css(".jar-pad"), 50.0, 50.0, finger: 2)
  wait(400ms)

  // She runs 375 + 25 × 150 = 4125 mm in 30 ticks.
  expect tab.texts(css(".jar")) == ["Jar: blue"] and tab.count(css(".held")) == 2
  expect tab.attribute(css("i.her"), "style") == "left: 1.5%;"
  tab.finger_up(finger: 2)
  tab.finger_down(css(".jar-pad"), 50.0, 50.0, finger: 2)
  wait(100ms)
  expect tab.texts(css(".jar")) == ["Jar: empty"]
}

test "no pad covers another, or the advice, whichever way up the screen is" {
  tab = open_phone(390, 800)
  tab.tap("Run home")
  for (width, height) in [(390, 800), (320, 568), (800, 390), (568, 280)] {
    tab.resize(width, height)
    pads = tab.bounding_boxes(css(".steer, .jump, .jar-pad"))
    expect pads.size == 3
    for i, pad in pads {
      expect 0.0 <= pad.x and pad.x + pad.width <= F64(width)
      expect 0.0 <= pad.y and pad.y + pad.height <= F64(height)
      expect not pads[..i].any(other => other.overlaps(pad))
    }

    advice = tab.bounding_box(css(".advice p"))
    expect not tab.bounding_boxes(css(".pads span")).any(it => it.overlaps(advice))
  }
}

test "the jar's longest name fits beside the clock" {
  tab = open_phone(390, 800)
  tab.tap("Run home")
  tab.key_down("left")
  wait(400ms)
  tab.key_up("left")
  tab.press("down")
  wait(100ms)
  expect tab.texts(css(".jar")) == ["Jar: magenta"]
  for (width, height) in [(390, 800), (320, 568), (610, 340), (568, 320), (553, 680)] {
    tab.resize(width, height)
    name = tab.bounding_box(css(".jar span"))
    expect name.x + name.width <= F64(width) - 16.0
    expect not tab.bounding_boxes(css("[role=timer], .tools button")).any(it => it.overlaps(name))
  }
}

// The second red awning, which is black, ends at 18.5 m. The green one after it starts there.
test "at top speed on an upright phone, the street is in view to 12 m ahead of her" {
  var viewer = Viewer(1, :phone)
  viewer.follow(List.filled(48, Keys { steer: :right }), 48)
  expect viewer.run.runner.x() == 6825 and viewer.sees(19_200, 0)
  awning = viewer.street.surfaces.first_where(it => it.rect.left == 18_500)
    else panic("the market has five awnings")
  expect brightness(viewer.color_at(18_250, awning.rect.top - 250)) == 0
  expect hue(viewer.color_at(19_200, awning.rect.top - 250)) == color.green
}
