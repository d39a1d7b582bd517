// Checks that she and the door are drawn where the collisions have them.
import test_tabs { TestColor, css }
import ./ghosts/search
import ./playing { saved_text, way_through }
import ./rules/rect { Rect }
import ./rules/runner { Footing, Keys, Runner }
import ./viewing { Viewer, around, brightness }

with test_tabs

const coat = TestColor { r: 255, g: 248, b: 236, a: 255 }
const skin = TestColor { r: 255, g: 210, b: 176, a: 255 }
const hair = TestColor { r: 122, g: 47, b: 74, a: 255 }

// The lantern's beam makes the doorway a little paler than its paint.
fn is_doorway(pixel: TestColor) -> Bool { pixel.r == 255 and pixel.g >= 217 and pixel.b < 180 }

// Returns how far each side of a drawing is outside the rectangle that it should fill.
fn overhang(viewer: Viewer, rect: Rect, is_drawn: fn(TestColor) -> Bool) -> Rect {
  // Lit paint can be the color of her coat, or of the doorway.
  scene = viewer.run.scene(viewer.street)
  solids = viewer.street.surfaces.filter(it => scene.is_solid(it))
  var xs = List<Int>(), ys = List<Int>()
  for x in rect.left - 300..=rect.right + 300 by 40 {
    for y in rect.bottom - 300..=rect.top + 300 by 40 {
      if solids.any(it => it.rect.overlaps(around(x, y, viewer.lens.grain))) { continue }
      if is_drawn(viewer.color_at(x, y)) {
        xs.push(x)
        ys.push(y)
      }
    }
  }

  expect xs.size > 50
  (xs, ys) = (xs.sorted(), ys.sorted())
  Rect {
    left: rect.left - xs[0],
    right: xs[xs.size - 1] - rect.right,
    bottom: rect.bottom - ys[0],
    top: ys[ys.size - 1] - rect.top,
  }
}

// Her head and feet are at the ends of her body. She is narrower than it when her arms are down.
fn expect_her_in_her_body(viewer: Viewer) {
  over = overhang(viewer, viewer.run.runner.body, pixel => [coat, skin, hair].has(pixel))
  expect -100 <= over.top <= 20 and -100 <= over.bottom <= 20
  expect -150 <= over.left <= 100 and -150 <= over.right <= 100
}

fn pose_of(runner: Runner) -> (Footing, Bool, Bool) {
  (runner.footing, runner.speed_y > 0, runner.faces_left)
}

test "she is drawn in her body in every pose of a run, and the door is drawn where she gets home" {
  set_time_limit(480s)
  way = way_through(1)
  var viewer = Viewer(1, :close), poses = Set<(Footing, Bool, Bool)>()
  for tick in 0..way.ticks() by search.stride {
    if poses.has(pose_of(way.poses[tick])) { continue }
    poses.add(pose_of(way.poses[tick]))
    viewer.follow(way.route, tick)
    expect_her_in_her_body(viewer)
  }

  expect poses.size >= 6

  viewer.follow(way.route, (way.ticks() / search.stride - 5) * search.stride)
  over = overhang(viewer, viewer.street.door, is_doorway)
  for side in [over.left, over.right, over.bottom, over.top] { expect -60 <= side <= 20 }
}

// She jumps away from the street lamp, whose glass is the color of her coat.
test "she keeps rising while Space is held, though another jump key goes down" {
  set_time_limit(120s)
  leap = List.filled(12, Keys { steer: :left, is_jumping: true })
  var viewer = Viewer(1, :close)
  viewer.follow(leap, 6)
  viewer.tab.key_down("up")
  viewer.follow(leap, 12)
  expect_her_in_her_body(viewer)
}

test "a leap goes on after a pause if Space is still down, and is cut short if it was let go" {
  set_time_limit(120s)
  is_held = each(true, false)
  leap = Keys { steer: :left, is_jumping: true }
  route = List.filled(6, leap) + List.filled(6, Keys { ..leap, is_jumping: is_held })
  var viewer = Viewer(1, :close)
  viewer.follow(route, 6)
  viewer.tab.press("p")
  viewer.tab.key_repeat("space")
  viewer.hold(route[6])
  expect viewer.tab.is_visible("Paused")
  viewer.tab.press("p")
  viewer.follow(route, 12)
  expect_her_in_her_body(viewer)
}

test "a jump key that's held through a fall starts no jump, and a new press does" {
  set_time_limit(240s)
  var viewer = Viewer(1, :close)
  (tab, held) = (viewer.tab, Keys { is_jumping: true })
  tab.key_down("space")
  viewer.wait_as_if(held, until: 120)
  tab.key_down("right")
  viewer.wait_as_if(Keys { ..held, steer: :right }, until: 150)
  tab.key_up("right")
  viewer.wait_as_if(held, until: 180)
  tab.press("down")
  viewer.wait_as_if(Keys { uses_jar: true }, until: 181)
  for tick in [264, 282, 300] {
    viewer.wait_as_if(Keys {}, until: tick)
    expect viewer.run.falls == 1 and viewer.run.runner.body == Runner(0, 0).body
    expect_her_in_her_body(viewer)
    expect tab.texts(css(".jar")) == ["Jar: blue"]
  }

  // The street lamp's glass is behind her coat by now, so this looks for her chin.
  tab.key_up("space")
  tab.key_down("space")
  viewer.wait_as_if(held, until: 324)
  expect viewer.run.runner.body.bottom == 3660 and viewer.color_at(60, 3660 + 1100) == skin
}

// Along its middle, a label has only its bright letters and its dark plate between them.
fn expect_label_to_stand_out(viewer: Viewer, x: Int, y: Int) {
  levels = List.filled_by(60, i => brightness(viewer.color_at(x - 600 + 20 * i, y)))
  expect levels.count(it => it > 220) >= 10 and levels.count(it => it < 90) >= 10
  for across in -600..=600 by 100 { expect brightness(viewer.color_at(x + across, y + 200)) < 90 }
}

test "a ghost's label stands out against an awning, and against the door" {
  set_time_limit(480s)
  way = way_through(1)
  var viewer = Viewer(1, :close)
  viewer.tab.store(:local, "best-runs", saved_text(1, way.route))
  viewer.tab.press("g")
  viewer.follow(way.route, 30)
  expect_label_to_stand_out(viewer, way.poses[30].x(), 1750)

  // She stops a few steps short, and her best's ghost goes on to the door.
  viewer.tab.resize(340, 600)
  viewer.follow(way.route, (way.ticks() / search.stride - 8) * search.stride)
  viewer.idle_until(way.ticks())
  viewer.tab.resize(viewer.lens.width, viewer.lens.height)
  viewer.idle_until(viewer.run.tick + 1)
  home = way.pose_at(way.ticks())
  expect_label_to_stand_out(viewer, home.x(), home.body.top + 350)
}
