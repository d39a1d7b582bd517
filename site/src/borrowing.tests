// Using the jar on the page. The street is number 1, where she starts under the blue OPEN sign.
import test_tabs { BrowserTab, TestColor, css, role, wait }
import ./playing { fall_with_full_jar, jar_frame, open_game, play, saved_text, way_on, way_through }
import ./rules/color { black, blue }
import ./rules/runner { Keys }
import ./viewing { Viewer, brightness, hue }

with test_tabs

fn start_run() -> BrowserTab {
  tab = open_game("/")
  tab.click("Run home")
  tab
}

fn clock_and_jar(tab: BrowserTab) -> (Text, Text) {
  (tab.texts(role(:timer))[0], tab.texts(css(".jar"))[0])
}

test "a press starts the clock and borrows, and throws nothing however long it's held" {
  key = each("down", "s")
  tab = start_run()
  expect clock_and_jar(tab) == ("0.00", "Jar: empty")
  tab.key_down(key)
  for _ in 0..5 {
    wait(100ms)
    tab.key_repeat(key)
  }

  expect clock_and_jar(tab) == ("0.50", "Jar: blue")
  tab.key_up(key)
  tab.press(key)
  wait(100ms)
  expect clock_and_jar(tab) == ("0.60", "Jar: empty")
}

test "a press just before a pause acts afterward, and one that's held from a pause or R doesn't" {
  tab = start_run()
  tab.press("down")
  tab.press("p")
  tab.key_down("s")
  tab.press("p")
  tab.key_repeat("s")
  wait(200ms)
  expect clock_and_jar(tab) == ("0.20", "Jar: blue")
  tab.press("down")
  tab.press("r")
  tab.key_repeat("s")
  tab.press("space")
  wait(200ms)
  expect clock_and_jar(tab) == ("0.20", "Jar: empty")
}

test "the lamplighter has no jar" {
  tab = open_game("/")
  tab.click("Watch the lamplighter")
  tab.press("down")
  wait(200ms)
  expect tab.texts(role(:timer)) == ["0.20"] and tab.count(css(".jar")) == 0
}

const borrowing = "Borrow the marked lamp's light to open what it lit. Press ↓ or S."

const throwing = "Throw the light to bridge a gap for three seconds. Press ↓ or S."

test "the help and the hints teach borrowing, and then throwing" {
  tab = open_game("/")
  tab.click("How to play")
  expect tab.has_text(role(:dialog), "Use your jar with ↓ or S")
  expect tab.has_text(role(:dialog), "A fall keeps the light in the jar.")
  tab.click("Got it")
  tab.click("Run home")
  expect tab.has_text(role(:status), "↓ borrows the marked lamp's light, and throws it.")
  tab.press("space")
  wait(2s)
  expect tab.texts(role(:status)) == [borrowing]
  tab.press("r")
  tab.press("down")
  wait(100ms)
  expect tab.texts(role(:status)) == [throwing]
}

// Presses a key, and returns the hint that's up after a while.
fn hint_after(tab: BrowserTab, key: Str, time: Duration) -> Text {
  tab.press(key)
  wait(time)
  tab.texts(role(:status))[0]
}

test "the hint about borrowing goes as the jar fills, and the one about throwing as it empties" {
  tab = start_run()
  expect hint_after(tab, "space", 2500ms) == borrowing
  expect hint_after(tab, "down", 100ms) == throwing

  // The jar is empty again within the first hint's five seconds, but that doesn't come back.
  expect hint_after(tab, "down", 100ms) == ""
  tab.press("r")
  expect hint_after(tab, "down", 1s) == throwing
  expect hint_after(tab, "down", 100ms) == ""
}

test "the hint about throwing stays up through a fall" {
  tab = start_run()
  play(tab, fall_with_full_jar())
  expect tab.texts(role(:status)) == [throwing]
}

const chalk = TestColor { r: 255, g: 255, b: 255, a: 255 }
const blue_light = TestColor { r: 72, g: 128, b: 255, a: 255 }

// The x of each sign that has a mark at its top left corner.
fn marked_signs(viewer: Viewer) -> List<Int> {
  viewer.street.lamps
    .map(it => it.beam)
    .filter(it => it.x < 20_000 and viewer.color_at(it.x - 1650, it.top + 1250) == chalk)
    .map(it => it.x)
}

test "the lamp that a press would take is marked, and its light shows on her and then in flight" {
  set_time_limit(120s)
  var viewer = Viewer(1, :close)
  expect marked_signs(viewer) == [5500] and viewer.color_at(-260, 560) != blue_light
  viewer.use_jar()
  expect marked_signs(viewer) == [] and viewer.color_at(-260, 560) == blue_light
  viewer.use_jar()
  expect marked_signs(viewer) == [] and viewer.color_at(-260, 560) != blue_light

  // After 24 of its 46 ticks it's a little over halfway, and then it hangs 9 m along and 4 m up.
  viewer.idle_until(30)
  expect viewer.color_at(4696 + 150, 3919) == blue_light
  viewer.idle_until(60)
  expect viewer.color_at(9150, 4000) == blue_light and viewer.color_at(4846, 3919) != blue_light

  // OPEN is marked again once it's back, until she runs under JAZZ.
  viewer.idle_until(228)
  expect marked_signs(viewer) == [5500]
  viewer.follow(List.filled(246, Keys { steer: :left }), 246)
  expect marked_signs(viewer) == [-4500]
}

// On this street she crosses a road at once, under a signal whose beam is 20 m wide.
test "an arrowhead points to a marked lamp that's out of sight" {
  set_time_limit(120s)
  route = way_through(33).route
  var viewer = Viewer(33, :phone), ticks_pointed = 0
  for tick in 0..480 by 6 {
    viewer.follow(route, tick)
    beam = viewer.run.marked_lamp(viewer.street)?.beam else continue
    left = viewer.view().left
    is_pointed_to = [200, 250].any(by => viewer.color_at(left + by, beam.top + 450) == chalk)
    if beam.x < left { ticks_pointed += 6 }
    if (beam.x - left).abs() > 2000 or beam.x < left { expect is_pointed_to == (beam.x < left) }
  }

  expect ticks_pointed > 0
}

fn paving(viewer: Viewer, x: Int = 4500) -> color.Color {
  pixel = viewer.color_at(x, -300)
  if brightness(pixel) == 0 { black } else { hue(pixel) }
}

test "a pause changes nothing for the jar, and R empties it and brings the lamp back" {
  set_time_limit(120s)
  var viewer = Viewer(1, :close)
  tab = viewer.tab
  tab.key_down("s")
  viewer.idle_until(30)
  tab.press("p")
  tab.key_up("s")
  tab.press("down")
  wait(10s)
  tab.press("p")
  for (tick, shown) in [(42, blue), (48, black), (120, black)] {
    viewer.idle_until(tick)
    expect paving(viewer) == shown and tab.is_visible("Jar: blue")
  }

  tab.press("r")
  wait(100ms)
  expect clock_and_jar(tab) == ("0.00", "Jar: empty") and paving(viewer) == blue
}

// She has to be facing right.
fn holds_blue(viewer: Viewer) -> Bool {
  her = viewer.run.runner
  is_drawn = viewer.color_at(her.x() - 260, her.body.bottom + 560) == blue_light
  expect viewer.tab.texts(css(".jar")) == [if is_drawn { "Jar: blue" } else { "Jar: empty" }]
  is_drawn
}

// The three slabs that a blue light lights from 9 m along.
fn bridge(viewer: Viewer) -> List<color.Color> {
  [6500, 10_500, 12_500].map(x => paving(viewer, x))
}

test "a light that's kept through a fall shows on her and by the clock, and a press throws it" {
  set_time_limit(240s)
  var viewer = Viewer(1, :close)
  viewer.follow(fall_with_full_jar(), 240)

  // She's dropping through the middle of her slab, so this looks beside her.
  expect paving(viewer, 5200) == black
  viewer.idle_until(270)
  expect viewer.run.falls == 1 and viewer.run.runner.x() == 0 and holds_blue(viewer)
  viewer.idle_until(360)
  viewer.use_jar()
  expect not holds_blue(viewer)
  for (tick, shown) in [(390, black), (420, blue), (570, blue), (600, black)] {
    viewer.idle_until(tick)
    expect (tick, bridge(viewer)) == (tick, List.filled(3, shown))
    expect (viewer.color_at(9150, 4000) == blue_light) == (shown == blue)
  }
}

test "after three falls the jar is still blue, and OPEN shines on her with no mark" {
  set_time_limit(240s)
  route = jar_frame() + List.filled(54, Keys {}) + List.filled(150, Keys { steer: :right })
  var viewer = Viewer(1, :close)
  for tick in 6..=route.size by 6 {
    viewer.follow(route, tick)
    expect viewer.tab.texts(css(".jar")) == ["Jar: blue"]
  }

  viewer.idle_until(240)
  expect viewer.run.falls == 3 and holds_blue(viewer)
  expect paving(viewer) == blue and marked_signs(viewer) == []
}

test "a light that's thrown before a fall leaves the jar empty, and holds the paving after CAFE" {
  set_time_limit(240s)
  var viewer = Viewer(1, :close)
  viewer.follow(fall_with_full_jar(), 210)
  viewer.use_jar()
  viewer.idle_until(270)
  expect viewer.run.falls == 1 and not holds_blue(viewer)
  for (tick, shown) in [(330, blue), (420, blue), (450, black)] {
    viewer.idle_until(tick)
    slabs = [10_500, 12_500, 14_500, 16_500].map(x => paving(viewer, x))
    expect (tick, slabs) == (tick, List.filled(4, shown))
  }
}

test "R empties a jar that was kept through a fall, and OPEN shines and is marked" {
  set_time_limit(240s)
  var viewer = Viewer(1, :close)
  start = copy viewer
  viewer.follow(fall_with_full_jar(), 270)
  expect holds_blue(viewer)
  viewer.tab.press("r")
  wait(100ms)
  expect not holds_blue(start) and paving(start) == blue and marked_signs(start) == [5500]
}

test "another street empties a jar that was kept through a fall" {
  set_time_limit(120s)
  tab = start_run()
  play(tab, fall_with_full_jar())
  expect clock_and_jar(tab) == ("6.00", "Jar: blue")
  tab.press("p")
  for label in ["Choose a street", "Next street", "Run home"] { tab.click(label) }
  expect tab.address() == "/?street=2" and clock_and_jar(tab) == ("0.00", "Jar: empty")
}

const door = 272_500
const ghost_blue = TestColor { r: 168, g: 230, b: 255, a: 255 }

// A mark is a hollow diamond, so this looks at one of its sides and at its middle.
fn has_ghost_mark(viewer: Viewer, x: Int, y: Int) -> Bool {
  viewer.color_at(x + 110, y + 130) == ghost_blue and viewer.color_at(x, y) != ghost_blue
}

test "a run with the jar is saved key for key, and has the same time after a reload" {
  set_time_limit(480s)
  route = way_on(jar_frame(), door)
  tab = start_run()
  play(tab, route)
  wait(1200ms)
  time = tab.texts(css(".time"))[0]
  expect tab.is_visible("1 lamp borrowed")
  expect tab.stored(:local, "best-runs") == saved_text(1, route)
  tab.reload()
  expect tab.is_visible("Your best: {time}")
}

test "a ghost's borrowing and throwing are marked, and change nothing in her street" {
  set_time_limit(240s)

  // This best also throws at 0.10 s, from where it started.
  best = way_on(jar_frame() + jar_frame(), door)
  var viewer = Viewer(1, :close)
  viewer.tab.store(:local, "best-runs", saved_text(1, best))
  viewer.tab.press("g")
  viewer.follow(List.filled(6, Keys { is_jumping: true }), 6)
  viewer.idle_until(120)
  expect has_ghost_mark(viewer, 6250, 4450) and has_ghost_mark(viewer, 9000, 4000)
  expect paving(viewer) == blue and marked_signs(viewer) == [5500]
  expect viewer.tab.is_visible("Jar: empty")

  // Its light shows nowhere, as this place under the pavement would tell.
  under = viewer.color_at(9000, -1500)
  viewer.tab.press("g")
  viewer.idle_until(126)
  expect not has_ghost_mark(viewer, 6250, 4450) and viewer.color_at(9000, -1500) == under
  viewer.tab.press("g")
  viewer.idle_until(240)
  expect not has_ghost_mark(viewer, 6250, 4450) and not has_ghost_mark(viewer, 9000, 4000)
}

test "a best that threw a kept light has the same time after a reload, and its ghost throws it too" {
  set_time_limit(480s)
  tab = start_run()
  play(tab, way_on(fall_with_full_jar() + jar_frame(), door))
  wait(1200ms)
  expect tab.texts(css(".time")) == ["40.00 s"]
  expect tab.is_visible("1 fall") and tab.is_visible("1 lamp borrowed")
  tab.reload()
  expect tab.is_visible("Your best: 40.00 s")
  tab.close()

  var viewer = Viewer(1, :close)
  viewer.tab.press("g")
  viewer.follow(List.filled(6, Keys { is_jumping: true }), 6)
  viewer.idle_until(420)
  expect has_ghost_mark(viewer, 9000, 4000) and bridge(viewer) == [black, black, black]
}
