// Helpers that play the page with its keyboard.
import test_tabs { BrowserTab, open_blank_tab, wait }
import ./ghosts/lamplighter
import ./ghosts/search { Leg }
import ./rules/route { Track }
import ./rules/run { Run }
import ./rules/runner { Keys }
import ./streets/plan { Number }

// At ten frames a second, each frame is one of the search's strides. A narrow window has the
// least to draw.
pub fn open_game(address: Str) -> BrowserTab {
  tab = open_blank_tab()
  tab.resize(340, 600)
  tab.set_frame_rate(10)
  tab.visit(address)
  wait(200ms)
  tab
}

pub fn way_through(number: Number) -> Track {
  lamplighter.find_way(plan.street_for(number), none) else panic("every street has a way")
}

// One frame that begins with a press of the jar.
pub fn jar_frame(keys: Keys = Keys {}) -> List<Keys> {
  [Keys { ..keys, uses_jar: true }] + List.filled(search.stride - 1, keys)
}

// The first six seconds on street 1, in which she borrows the lamp that holds her up.
pub fn fall_with_full_jar() -> List<Keys> {
  List.filled(30, Keys { steer: :right })
    + List.filled(150, Keys {})
    + jar_frame()
    + List.filled(174, Keys {})
}

// Begins street 1 with these keys, and goes on until she's standing near x, or is home.
pub fn way_on(start: [Keys], x: Int) -> List<Keys> {
  street = plan.street_for(1)
  var route = start.list(), from = 0
  for to in street.corners.filter(it => 0 < it < x) + [x] {
    route += search.cross(street, run_of(route), Leg { from, to }, 30_000)
      else panic("there's a way")
    from = to
  }

  route[..run_of(route).tick]
}

// The run that these keys give on street 1.
pub fn run_of(route: [Keys]) -> Run {
  street = plan.street_for(1)
  var run = Run {}
  for keys in route { run.step(street, keys) }
  run
}

pub fn play(tab: BrowserTab, route: [Keys]) {
  change_keys(tab, play_from(tab, Keys {}, route), Keys {})
}

// Returns the keys that are left down. A wait costs the same however long it is, so there's only
// one for each change of keys. The jar can only be used in the first tick of a frame.
pub fn play_from(tab: BrowserTab, already_held: Keys, route: [Keys]) -> Keys {
  var held = already_held, tick = 0
  while tick < route.size {
    change_keys(tab, held, route[tick])
    if route[tick].uses_jar { tab.press("down") }
    held = Keys { ..route[tick], uses_jar: false }
    rest = route[tick + 1..]
    frames = (1 + (rest.find_where(keys => keys != held) else rest.size)).ceil_div(search.stride)
    wait(100ms * frames)
    tick += frames * search.stride
  }

  held
}

pub fn change_keys(tab: BrowserTab, from: Keys, to: Keys) {
  (held, wanted) = (key_names(from), key_names(to))
  for key in held.filter(it => not wanted.has(it)) { tab.key_up(key) }
  for key in wanted.filter(it => not held.has(it)) { tab.key_down(key) }
}

fn key_names(keys: Keys) -> List<Text> {
  var names = List<Text>()
  if keys.steer != :straight { names.push(keys.steer.name) }
  if keys.is_jumping { names.push("space") }
  names
}

pub fn slower_way(number: Number) -> Track {
  lamplighter.find_way(plan.street_for(number), way_through(number))
    else panic("there's another way")
}

pub fn saved_text(number: Number, keys: [Keys]) -> Text {
  `{"routes":[[` + "{number},\"{route.spell(keys)}\"" + "]]}"
}

// The page hears this as another tab's save.
pub fn save_route(tab: BrowserTab, number: Number, keys: [Keys]) {
  tab.store(:local, "best-runs", saved_text(number, keys))
  wait(200ms)
}
