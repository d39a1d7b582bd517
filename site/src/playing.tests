// Helpers that play the page with its keyboard.
import test_tabs { BrowserTab, open_blank_tab, wait }
import ./ghosts/lamplighter
import ./ghosts/search
import ./rules/route { Track }
import ./rules/runner { Keys }
import ./streets/plan { Number }

// At ten frames a second, each frame is one of the search's strides. A narrow window has the
// least to draw.
pub fn open_game(address: Str) -> BrowserTab {
  tab = open_blank_tab()
  tab.resize(340, 600)
  tab.set_frame_rate(10)
  tab.visit(address)
  wait(200ms)
  tab
}

pub fn way_through(number: Number) -> Track {
  lamplighter.find_way(plan.street_for(number), none) else panic("every street has a way")
}

pub fn play(tab: BrowserTab, route: [Keys]) {
  var held = List<Text>()
  for tick in 0..route.size by search.stride {
    wanted = key_names(route[tick])
    for key in held.filter(it => not wanted.has(it)) { tab.key_up(key) }
    for key in wanted.filter(it => not held.has(it)) { tab.key_down(key) }
    held = wanted
    wait(100ms)
  }

  for key in held { tab.key_up(key) }
}

fn key_names(keys: Keys) -> List<Text> {
  var names = List<Text>()
  if keys.steer != :straight { names.push(keys.steer.name) }
  if keys.is_jumping { names.push("space") }
  names
}

pub fn slower_way(number: Number) -> Track {
  lamplighter.find_way(plan.street_for(number), way_through(number))
    else panic("there's another way")
}

pub fn saved_text(number: Number, keys: [Keys]) -> Text {
  `{"routes":[[` + "{number},\"{route.spell(keys)}\"" + "]]}"
}

// The page hears this as another tab's save.
pub fn save_route(tab: BrowserTab, number: Number, keys: [Keys]) {
  tab.store(:local, "best-runs", saved_text(number, keys))
  wait(200ms)
}
