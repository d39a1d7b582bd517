// What the page makes of saved bests that are damaged, and of new ones that it can't save.
import json
import test_tabs { BrowserTab, css, role, wait }
import ./ghosts/bests { Bests }
import ./play/timing
import ./playing { open_game, play, slower_way, way_through }
import ./rules/route { Track }
import ./streets/plan { Number }
import ./streets/saved_runs { bridged, jumped_unasked, written_out }
import ./touching { open_phone }

with test_tabs

const some_lost = "Some saved runs couldn't be read."
const all_lost = "Your saved runs couldn't be read."

fn entry(number: Number) -> Text {
  json.encode((number, route.spell(way_through(number).route)))
}

fn slower_entry(number: Number) -> Text {
  json.encode((number, route.spell(slower_way(number).route)))
}

fn saved(entries: [Text]) -> Text { `{"routes":[` + entries.join(",") + "]}" }

fn reload(tab: BrowserTab) {
  tab.reload()
  wait(200ms)
}

fn open_with(text: Str) -> BrowserTab {
  tab = open_game("/")
  tab.store(:local, "best-runs", text)
  reload(tab)
  tab
}

fn finish(tab: BrowserTab, number: Number) {
  tab.click("Run home")
  play(tab, way_through(number).route)
  wait(1200ms)
}

fn best_times(tab: BrowserTab) -> List<Text> {
  tab.click("Best times")
  wait(200ms)
  tab.texts(css("td"))
}

test "a damaged entry costs only itself, also after a later save" {
  set_time_limit(480s)
  tab = open_with(saved([entry(1), "[3,7]"]))
  expect tab.texts(css(".best")) == ["Your best: 41.08 s"]
  expect tab.texts(role(:alert)) == [some_lost]
  tab.click("Next street")
  finish(tab, 2)
  reload(tab)
  expect tab.texts(role(:alert)) == []
  expect best_times(tab) == ["Lantern Row", "1", "41.08 s", "Magpie Lane", "2", "43.60 s"]
  expect tab.stored(:local, "best-runs") == saved([entry(1), entry(2)])
}

test "if nothing can be read, the menu says so, and a new run is still saved" {
  set_time_limit(480s)
  tab = open_with("not JSON")
  expect tab.texts(role(:alert)) == [all_lost] and tab.is_visible("No best time yet")
  finish(tab, 1)
  reload(tab)
  expect tab.is_visible("Your best: 41.08 s")
}

test "with nothing saved, nothing is said to be unreadable" {
  tab = open_game("/")
  expect tab.texts(role(:alert)) == [] and tab.is_visible("No best time yet")
}

test "a run that no longer gets home is reported on its own street" {
  set_time_limit(120s)
  tab = open_with(saved([`[1,"rr"]`, entry(2)]))
  expect tab.texts(role(:alert)) == [some_lost] and tab.is_visible("No best time yet")
  tab.click("Next street")
  expect tab.texts(role(:alert)) == [] and tab.is_visible("Your best: 43.60 s")
}

test "a best from when a fall emptied the jar, or made her jump, lasts through a later save" {
  set_time_limit(480s)
  (letters, time) = each((bridged, "40.00 s"), (jumped_unasked, "36.45 s"))
  earlier = json.encode((1, written_out(letters)))
  tab = open_with(saved([earlier]))
  expect tab.texts(css(".best")) == ["Your best: {time}"] and tab.texts(role(:alert)) == []
  tab.click("Next street")
  finish(tab, 2)
  reload(tab)
  expect best_times(tab) == ["Lantern Row", "1", time, "Magpie Lane", "2", "43.60 s"]
  expect tab.stored(:local, "best-runs") == saved([earlier, entry(2)])
}

// The game used to leave this behind when it saved a run over bests that it couldn't read.
test "bests that were set aside for a damaged entry come back, unless they've been beaten" {
  set_time_limit(120s)
  tab = open_game("/")
  tab.store(:local, "best-runs.unread", saved([entry(1), "[3,7]", slower_entry(2), entry(4)]))
  tab.store(:local, "best-runs", saved([slower_entry(1), entry(2)]))
  reload(tab)
  expect tab.texts(css(".best")) == ["Your best: 41.08 s"]
  expect tab.texts(role(:alert)) == [some_lost]
  expect tab.stored(:local, "best-runs") == saved([entry(1), entry(2), entry(4)])
  reload(tab)
  expect tab.texts(role(:alert)) == []
}

test "bests that were set aside wait for room, if the storage is full" {
  set_time_limit(120s)
  tab = open_game("/")
  tab.store(:local, "best-runs.unread", saved([entry(1), "[3,7]"]))
  tab.set_storage_full(true)
  reload(tab)
  tab.set_storage_full(false)
  reload(tab)
  expect tab.stored(:local, "best-runs") == saved([entry(1)])
}

fn result_says_unsaved(tab: BrowserTab) -> Bool {
  tab.has_text(css(".result"), "couldn't be saved")
}

// Gets home on street 1 with the storage full, and goes on to the menu of street 2.
fn fail_to_save_a_best() -> BrowserTab {
  tab = open_phone(375, 553)
  tab.set_storage_full(true)
  finish(tab, 1)
  expect tab.has_text(css("body"), "couldn't be saved")
  tab.click("Next street")
  if tab.count(role(:button, "Dismiss")) > 0 { tab.click("Dismiss") }
  tab
}

test "a second best that can't be saved is reported too, and the pads are still free" {
  set_time_limit(960s)
  tab = fail_to_save_a_best()
  finish(tab, 2)
  expect tab.texts(css(".time")) == ["43.60 s"] and result_says_unsaved(tab)
  tab.tap("Run again")
  expect_free_pads(tab)
}

test "once there's room again, the next best is saved along with the one that wasn't" {
  set_time_limit(960s)
  tab = fail_to_save_a_best()
  tab.set_storage_full(false)
  finish(tab, 2)
  expect tab.texts(css(".time")) == ["43.60 s"] and not tab.has_text(css("body"), "saved")
  reload(tab)
  expect best_times(tab) == ["Lantern Row", "1", "41.08 s", "Magpie Lane", "2", "43.60 s"]
}

// A finger can't be put on a pad that has anything over it.
fn expect_free_pads(tab: BrowserTab) {
  expect tab.count(role(:alert)) == 0
  for (pad, nth) in [(".steer", 1), (".steer", 2), (".jump", 1), (".jar-pad", 1)] {
    circle = css("{pad} span:nth-child({nth})")
    (outer, inner) = (tab.bounding_box(css(pad)), tab.bounding_box(circle))
    tab.finger_down(css(pad), inner.x - outer.x + 38.0, inner.y - outer.y + 38.0)
    expect tab.attribute(circle, "class")?.contains("held") == true
    tab.finger_up()
  }
}

// Whichever screen is up, it owns to a failed save exactly when the best that it shows isn't
// stored.
fn expect_stored_or_said(tab: BrowserTab, number: Number) {
  stored =
    Bests.read(tab.stored(:local, "best-runs") else "").track_on(number, plan.street_for(number))
  is_stored = tab.has_text(css("p.best"), "Your best: {timing.seconds(stored?.ticks() else 0)} s")
  screen =
    [".result", ".hud", ".menu"].first_where(it => tab.count(css(it)) > 0) else panic("one is up")
  expect tab.has_text(css("p.best"), "Your best")
  expect (screen, tab.has_text(css(screen), "saved")) == (screen, not is_stored)
}

// The result waits a second, in which R or Escape would skip it.
fn run_and_check_each_screen(tab: BrowserTab, way: Track) {
  tab.click("Run home")
  play(tab, way.route)
  expect tab.count(css(".result")) == 0
  expect_stored_or_said(tab, 1)
  wait(1200ms)
  expect tab.count(css(".result")) == 1
  for key in ["r", "escape"] {
    expect_stored_or_said(tab, 1)
    tab.press(key)
  }

  expect_stored_or_said(tab, 1)
}

test "with the storage full, each screen says whether the street's best is stored" {
  set_time_limit(1440s)
  tab = open_with(saved([slower_entry(1)]))
  tab.set_storage_full(true)

  // The first run only equals the stored best. The second beats it, and the third equals that.
  for way in [slower_way(1), way_through(1), way_through(1)] { run_and_check_each_screen(tab, way) }
  expect tab.texts(role(:alert)) == ["1 new best couldn't be saved on this device."]
}

type Save = ghosts | sound | bests_set_aside

test "nothing else that fails to be saved puts a notice over the pads" {
  set_time_limit(120s)
  save = each(Save.all)
  tab = open_phone(375, 553)
  if save == :bests_set_aside { tab.store(:local, "best-runs.unread", saved([entry(1)])) }
  tab.set_storage_full(true)
  reload(tab)
  tab.tap("Run home")
  if save != :bests_set_aside {
    tab.tap("Pause")
    expect not tab.has_text(css("body"), "saved")
    tab.tap(if save == :ghosts { "Ghosts" } else { "Sound" })
    expect tab.has_text(css("body"), "couldn't be saved")
    tab.tap("Go on")
  }

  expect_free_pads(tab)
}
