// Keys that are down while the run is paused or started again.
import random
import test_tabs { BrowserTab, css, role, wait }
import ./ghosts/search
import ./playing { open_game, saved_text, way_through }
import ./rules/runner { Keys }

with test_tabs

fn start_run() -> BrowserTab {
  tab = open_game("/")
  tab.click("Run home")
  tab
}

fn clock_and_bar(tab: BrowserTab) -> (Text, Text) {
  bar = tab.attribute(css("i.her"), "style") else panic("her dot has a place")
  (tab.texts(role(:timer))[0], bar.replace("left: ", "").replace(";", ""))
}

// She runs 375 + 37 × 150 = 5925 mm in 42 ticks, of the 272.5 m to the door.
test "a key that's held through a pause still counts" {
  tab = start_run()
  tab.key_down("right")
  wait(300ms)
  tab.press("p")
  wait(1s)
  tab.press("p")
  wait(400ms)
  expect clock_and_bar(tab) == ("0.70", "2.1%")
}

// In 18 ticks she covers 2.1 m in the air, where she would cover 2.3 m, or 0.8%, on the ground.
test "after R, the clock waits for a new press, and then a key that was already down counts" {
  tab = start_run()
  tab.key_down("right")
  wait(300ms)
  tab.press("r")
  tab.key_repeat("right")
  wait(1s)
  expect clock_and_bar(tab) == ("0.00", "0%")
  tab.key_down("space")
  wait(300ms)
  expect clock_and_bar(tab) == ("0.30", "0.7%")
}

test "a key that goes down during a pause doesn't start the clock, but counts once it has started" {
  tab = start_run()
  tab.click("Pause")
  tab.key_down("right")
  tab.click("Go on")
  tab.key_repeat("right")
  wait(1s)
  expect clock_and_bar(tab) == ("0.00", "0%")
  tab.key_down("space")
  wait(300ms)
  expect clock_and_bar(tab) == ("0.30", "0.7%")
}

test "a jump key that's down from before R doesn't make her jump" {
  tab = start_run()
  tab.key_down("space")
  wait(each(0ms, 100ms))
  tab.press("r")
  tab.key_down("right")
  tab.key_repeat("space")
  wait(300ms)
  expect clock_and_bar(tab) == ("0.30", "0.8%")
}

test "leaving the window lets go of every key, though the run is paused or hasn't started" {
  tab = start_run()
  tab.key_down("right")
  tab.press(each("p", "r"))
  tab.hide()
  tab.show()
  tab.press("r")
  tab.press("space")
  wait(300ms)
  expect clock_and_bar(tab) == ("0.30", "0%")
}

test "a key's repeat shows that it's still down after leaving the window, but is no new press" {
  tab = start_run()
  for key in ["right", "up"] { tab.key_down(key) }
  tab.press("r")
  tab.hide()
  tab.show()
  for key in ["right", "up"] { tab.key_repeat(key) }
  wait(1s)
  expect clock_and_bar(tab) == ("0.00", "0%")
  tab.key_down("d")
  tab.key_up("d")
  wait(300ms)
  expect clock_and_bar(tab) == ("0.30", "0.8%")
}

test "a key that's let go in one of the menu's dialogs doesn't count" {
  tab = open_game("/")
  tab.key_down("right")
  tab.click(each("How to play", "Best times"))
  tab.key_up("right")
  tab.press("escape")
  tab.click("Run home")
  tab.press("space")
  wait(300ms)
  expect clock_and_bar(tab) == ("0.30", "0%")
}

// A player who does each thing in any of the ways that the page allows.
type Player { tab: BrowserTab, rng: random.Rng, down: List<Text> = [] }

fn Player.one_of(edit self, choices: [Str]) -> Text { choices[@rng.below(choices.size)] }

fn Player.happens(edit self, one_time_in: Int) -> Bool { @rng.below(one_time_in) == 0 }

fn Player.hold_only(edit self, keys: [Text]) {
  for key in @down.filter(it => not keys.has(it)) { @tab.key_up(key) }
  for key in keys.filter(it => not @down.has(it)) { @tab.key_down(key) }
  @down = keys
}

fn Player.press_afresh(edit self, key: Str) {
  @hold_only(@down.filter(it => it != key))
  @hold_only(@down + [Text(key)])
}

fn Player.press_or_click(edit self, choices: [Str]) {
  choice = @one_of(choices)
  if choice is "Pause" | "Go on" { @tab.click(choice) } else { @tab.press(choice) }
}

// Pauses between two frames, and changes the keys that are down meanwhile.
fn Player.change_in_a_pause(edit self, from: Keys, to: Keys) {
  starts_jump = to.is_jumping and not from.is_jumping
  jumps_first = starts_jump and @happens(2)
  if jumps_first { @press_afresh("up") }
  @press_or_click(["p", "escape", "Pause"])
  if @happens(6) {
    @tab.hide()
    @tab.show()
    @hold_only([])
  }

  // A jump key should do nothing if she isn't already jumping, so one is sometimes left down then.
  var keys = List<Text>()
  if to.steer != :straight { keys.push(to.steer.name) }
  if to.is_jumping or (not from.is_jumping and @happens(2)) { keys.push(@one_of(["up", "w"])) }
  @hold_only(keys)
  @press_or_click(["p", "escape", "enter", "space", "Go on"])
  if starts_jump and not jumps_first { @press_afresh("up") }
}

test "a run that's paused at every turn is saved key for key as one that wasn't" {
  set_time_limit(960s)
  route = way_through(1).route
  tab = start_run()
  var player = Player { tab, rng: random.new(1) }, held = Keys { steer: :right }
  player.hold_only(["right"])
  for tick in 0..route.size by search.stride {
    keys = route[tick]
    if tick == 0 or keys != held or player.happens(if keys.is_jumping { 2 } else { 12 }) {
      player.change_in_a_pause(held, keys)
    }

    held = keys
    wait(100ms)
  }

  expect tab.stored(:local, "best-runs") == saved_text(1, route)
}
