import test_tabs { css, open_blank_tab, role, wait }
import time
import ./playing { open_game, play, play_from, save_route, saved_text, slower_way, way_through }
import ./rules/route
import ./rules/runner { Keys }

with test_tabs

test "the clock waits for her first step" {
  tab = open_game("/")
  tab.click("Run home")
  wait(1s)
  expect tab.texts(role(:timer)) == ["0.00"]
  tab.key_down("right")
  wait(500ms)
  expect tab.texts(role(:timer)) == ["0.50"]
}

// The two ways take 2616 and 3474 ticks. If those change and the search hasn't, then the street or
// the running has, and that would spoil the best times that people have saved.
test "a faster run is announced, saved key for key, and is there after a reload" {
  set_time_limit(480s)
  way = way_through(2)
  slower = slower_way(2)
  tab = open_game("/?street=2")
  save_route(tab, 2, slower.route)
  expect tab.is_visible("Your best: 57.90 s")
  tab.click("Run home")
  play(tab, way.route)

  // Space is still going down as she arrives, and mustn't start another run.
  tab.key_down("space")
  wait(1200ms)
  tab.key_repeat("space")
  tab.key_up("space")
  expect tab.is_visible("Home before dawn")
  expect tab.texts(css(".time")) == ["43.60 s"]
  expect tab.texts(css(".verdicts li")) == [
    "A new best, by 14.30 s",
    "5.20 s ahead of the lamplighter",
    "No falls",
    "No lamps borrowed",
  ]
  expect tab.attribute(css("path.her"), "d")?.starts_with("M0 700 25 700 75 700") == true

  // Where the two ways meet, the lamplighter's is behind hers and wider than it and its edging.
  expect [2, 1, 0].map(from_front => {
    line = css("figure path:nth-last-of-type({from_front + 1})")
    "{tab.attribute(line, "class") else ""} {tab.attribute(line, "stroke-width") else ""}"
  }) == ["lamplighter 5", "edging 2.5", "her 1.5"]

  expect tab.stored(:local, "best-runs") == saved_text(2, way.route)

  tab.click("Next street")
  expect tab.is_visible("No best time yet")
  tab.visit("/?street=2")
  expect tab.is_visible("Your best: 43.60 s")
}

// This tab never hears of the other's saves, as happens when it has been frozen in the background.
test "a run doesn't overwrite a faster one, or another street's, that another tab saved meanwhile" {
  set_time_limit(480s)
  (fast, slow) = (way_through(2).route, slower_way(2).route)
  tab = open_game("/?street=2")
  tab.click("Run home")
  held = play_from(tab, Keys {}, slow[..2400])
  theirs = saved_text(2, fast).replace("]]", `],[1,"` + route.spell(way_through(1).route) + `"]]`)
  tab.store(:local, "best-runs", theirs, is_heard: false)
  _ = play_from(tab, held, slow[2400..])
  wait(1200ms)
  expect tab.texts(css(".time")) == ["57.90 s"]
  expect tab.texts(css(".verdicts .best")) == ["14.30 s behind your best"]
  expect tab.stored(:local, "best-runs") == theirs
}

// After 6 seconds, the saved run is in the subway at 42.0 m, and the lamplighter is climbing the
// wall above it at 36.5 m.
test "once there's a best run, the lamplighter goes another way" {
  set_time_limit(120s)
  tab = open_game("/")
  save_route(tab, 1, way_through(1).route)
  tab.click("Run home")
  tab.press("space")
  wait(6s)
  expect tab.attribute(css("i.best"), "style") == "left: 15.3%;"
  expect tab.attribute(css("i.lamplighter"), "style") == "left: 13.4%;"
}

test "after a pause by the mouse, Space jumps and doesn't press the button again" {
  tab = open_game("/")
  tab.click("Run home")
  tab.click("Pause")
  tab.click(each("Go on", "Start over"))
  tab.press("space")
  wait(200ms)
  expect not tab.is_visible("Paused") and tab.texts(role(:timer)) == ["0.20"]
}

test "a saved run that doesn't get home is no best time" {
  tab = open_game("/")
  tab.store(:local, "best-runs", each(`{"routes":[[1,"rrr"]]}`, "not JSON"))
  tab.reload()
  expect tab.is_visible("No best time yet")
}

test "a pause stops the clock, and a key that's let go during it doesn't count" {
  tab = open_game("/")
  tab.click("Run home")
  tab.key_down("right")
  wait(300ms)
  tab.press(each("escape", "p"))
  tab.key_up("right")
  wait(2s)
  expect tab.is_visible("Paused") and tab.texts(role(:timer)) == ["0.30"]

  // She runs 2325 mm in those 18 ticks, and takes 375 mm to stop, of the 272.5 m to the door.
  tab.press(each("escape", "p", "enter"))
  wait(1s)
  expect not tab.is_visible("Paused") and tab.texts(role(:timer)) == ["1.30"]
  expect tab.attribute(css("i.her"), "style") == "left: 0.9%;"
  expect tab.is_visible("Dawn in 59 s")
}

test "leaving the tab pauses the run, and R starts it afresh" {
  tab = open_game("/")
  tab.click("Run home")
  tab.press("space")
  wait(300ms)
  tab.hide()
  tab.show()
  expect tab.is_visible("Paused")
  tab.press("r")
  wait(300ms)
  expect not tab.is_visible("Paused") and tab.texts(role(:timer)) == ["0.00"]
  tab.press("space")
  wait(200ms)
  expect tab.texts(role(:timer)) == ["0.20"]
}

test "a street is chosen by the arrows, by its number or by the address" {
  tab = open_game("/?street=2")
  expect tab.texts(css("h2")) == ["Magpie Lane"]
  tab.click("Next street")
  expect tab.texts(css("h2")) == ["Tinsel Street"] and tab.address() == "/?street=3"
  tab.type("Street number", "18")
  tab.press("enter")
  expect tab.texts(css("h2")) == ["Lantern Walk"]
  tab.click("Previous street")
  tab.reload()
  expect tab.value("Street number") == "17"
}

test "a number that's no street's is turned down" {
  wrong = each("0", "1000000", "soon")
  tab = open_game("/?street={wrong}")
  expect tab.texts(css("h2")) == ["Lantern Row"]
  tab.type("Street number", wrong)
  tab.press("enter")
  expect tab.texts(css("h2")) == ["Lantern Row"]
}

test "watching the lamplighter sets no best time, and the keys don't steer her" {
  tab = open_game("/")
  tab.click("Watch the lamplighter")
  tab.key_down("left")
  wait(1s)
  expect tab.texts(role(:timer)) == ["1.00"] and tab.count(css("i.her")) == 0
  tab.press("escape")
  expect tab.is_visible("No best time yet")
}

test "a first fall is explained, and puts her back at the start with the clock running" {
  tab = open_game("/")
  tab.click("Run home")
  expect tab.has_text(role(:status), "The clock starts when you move.")
  tab.key_down("right")
  wait(900ms)
  tab.key_up("right")
  wait(1s)
  expect tab.texts(role(:status)) == ["Black things can't hold you. A fall only costs time."]
  expect tab.attribute(css("i.her"), "style") == "left: 0%;" and tab.texts(role(:timer)) == ["1.90"]
}

test "the ghosts and the sound stay switched off after a reload" {
  tab = open_game("/")
  tab.click("Run home")
  expect tab.count(css("i.lamplighter")) == 1
  tab.press("g")
  tab.press("m")
  tab.reload()
  wait(200ms)
  tab.click("Run home")
  tab.click("Pause")
  expect tab.count(css("i.lamplighter")) == 0
  expect not tab.is_checked("Ghosts") and not tab.is_checked("Sound")
  tab.click("Ghosts")
  expect tab.count(css("i.lamplighter")) == 1
}

test "the help's lamps show which paints are solid" {
  tab = open_game("/")
  tab.click("How to play")
  expect tab.texts(css(".awnings b")) == ["open", "solid", "open", "solid", "solid"]
  tab.click("Green lamp")
  expect tab.texts(css(".awnings b")) == ["open", "open", "open", "open", "open"]
  tab.click("Blue lamp")
  expect tab.texts(css(".awnings b")) == ["open", "open", "solid", "open", "solid"]
  tab.click("Got it")
  expect tab.count(role(:dialog)) == 0
}

test "the best times list only real runs, and lead to their streets" {
  set_time_limit(120s)
  tab = open_game("/")
  tab.click("Best times")
  expect tab.is_visible("Get home on a street, and its time will be here.")
  (first, second) = (route.spell(way_through(1).route), route.spell(way_through(2).route))
  tab.store(
    :local,
    "best-runs",
    `{"routes":[[2,"` + second + `"],[3,"rr"],[0,"r"],[1,"` + first + `"]]}`,
  )
  wait(200ms)
  expect tab.texts(css("td")) == ["Lantern Row", "1", "41.08 s", "Magpie Lane", "2", "43.60 s"]
  tab.click("Magpie Lane")
  expect tab.is_visible("Your best: 43.60 s") and tab.address() == "/?street=2"
}

test "tonight's street has today's date for its number" {
  tab = open_blank_tab()
  tab.set_time_zone("UTC")
  tab.visit("/")
  tab.click("Tonight's street")
  expect tab.value("Street number") == "{time.date(Clock.now())}"[2..].replace("-", "")
}

test "clicking and typing at random breaks nothing" {
  set_time_limit(120s)
  open_game("/").run_random_steps(40)
}
