// Plays the page and the rules side by side, so that a test can ask what's drawn at any place in
// the street, and knows what she would collide with there.
import test_tabs { BrowserTab, TestColor, css, open_blank_tab, wait }
import ./ghosts/search
import ./picture/camera { Camera, Focus }
import ./playing { change_keys, jar_frame, play_from }
import ./rules/color { Color }
import ./rules/rect { Rect }
import ./rules/run { Run }
import ./rules/runner { Keys }
import ./rules/street { Street }
import ./streets/plan { Number }

// `grain` is how many millimeters a pixel covers, rounded up.
pub table Lens | width: Int | height: Int | grain: Int {
  close        | 2200       | 950         | 20
  whole_street | 7600       | 304         | 63
  phone        | 390        | 800         | 52
}

pub type Viewer {
  pub readonly tab: BrowserTab,
  pub readonly street: Street,
  pub readonly lens: Lens,
  pub readonly run: Run = Run {},
  focus: Focus = Focus {},
  held: Keys = Keys {},
}

// Starts the clock, with the ghosts and the sound off.
pub fn Viewer.new(number: Number, lens: Lens) -> Viewer {
  tab = open_blank_tab()
  tab.resize(340, 600)
  tab.set_frame_rate(10)
  tab.visit("/?street={number}")
  wait(200ms)
  tab.click("Run home")
  tab.press("g")
  tab.press("m")
  tab.resize(lens.width, lens.height)
  wait(100ms)
  tab.press("right")
  Viewer { tab, street: plan.street_for(number), lens }
}

// Changes the keys that are down, and lets no time pass.
pub fn Viewer.hold(edit self, keys: Keys) {
  change_keys(@tab, @held, keys)
  @held = keys
}

// Plays whole frames of keys.
fn Viewer.play(edit self, route: [Keys]) {
  @held = play_from(@tab, @held, route)
  @play_by_rules(route)
}

// For a test that presses the page's keys itself, these are what the rules should be getting.
pub fn Viewer.wait_as_if(edit self, keys: Keys, until: Int) {
  wait(100ms * (until / search.stride - @run.tick / search.stride))
  @play_by_rules(List.filled(until - @run.tick, keys))
}

fn Viewer.play_by_rules(edit self, route: [Keys]) {
  for keys in route {
    @run.step(@street, keys)
    @focus.follow(@run.runner.body)
  }
}

// Goes on along a route from the start of the street, as far as this tick.
pub fn Viewer.follow(edit self, route: [Keys], tick: Int) { @play(route[@run.tick..tick]) }

// Stands still for a frame, which begins with a press of the jar.
pub fn Viewer.use_jar(edit self) { @play(jar_frame()) }

// Stands still until the first frame that's at or after this tick.
pub fn Viewer.idle_until(edit self, tick: Int) {
  @play(List.filled(tick.ceil_div(search.stride) * search.stride - @run.tick, Keys {}))
}

pub fn Viewer.view(self) -> Rect { Camera.on(@focus, @lens.width, @lens.height).view }

pub fn Viewer.sees(self, x: Int, y: Int) -> Bool { @view().overlaps(around(x, y, 1)) }

pub fn Viewer.color_at(self, x: Int, y: Int) -> TestColor {
  view = @view()
  column = (x - view.left) * @lens.width / (view.right - view.left)
  row = (view.top - y) * @lens.height / (view.top - view.bottom)

  // The pixel is asked for by its middle, since its corner may round to the one before.
  @tab.color_at(css("canvas"), F64(column) + 0.5, F64(row) + 0.5)
}

// Whether she or her scarf might be drawn over this place.
pub fn Viewer.is_near_her(self, x: Int, y: Int) -> Bool {
  @run.runner.body.overlaps(Rect { ..around(x, y, 450), left: x - 900, right: x + 900 })
}

pub fn Viewer.is_near_a_surface(self, x: Int, y: Int) -> Bool {
  @street.surfaces.any(it => it.rect.overlaps(around(x, y, @lens.grain)))
}

pub fn around(x: Int, y: Int, reach: Int) -> Rect {
  Rect { left: x - reach, right: x + reach, bottom: y - reach, top: y + reach }
}

pub fn brightness(pixel: TestColor) -> Int { max(pixel.r, max(pixel.g, pixel.b)) }

// The channels that are strongest, however dim the pixel is.
pub fn hue(pixel: TestColor) -> Color {
  least = brightness(pixel) * 5 / 6
  Color { has_red: pixel.r > least, has_green: pixel.g > least, has_blue: pixel.b > least }
}
