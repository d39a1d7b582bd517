// Checks that each surface's stitches tell its paint, and whether it's about to change.
import test_tabs { TestColor }
import ./ghosts/search { stride }
import ./playing { fall_with_full_jar, jar_frame, run_of, way_on, way_through }
import ./rules/color { Color, black, blue, red }
import ./rules/dawn { second }
import ./rules/lamp
import ./rules/rect { Rect }
import ./rules/run { Run }
import ./rules/runner { Keys }
import ./rules/street { Kind, Street, Surface }
import ./viewing { Viewer, brightness, hue }

with test_tabs

type Stitches = plain | thin(Color) | thick(Color)

// Stitches keep within the hem of an edge, and repeat after one pitch.
const hem = 120
const pitch = 300

// No trim makes a solid surface darker than this.
const darkest_trim = 135

// A patch is one pitch of a side's hem, as a row of cuts that each go in from the edge.
type Patch = List<List<TestColor>>

// The ends of a slab are too short to have a patch that's clear of the corners.
fn patches_of(viewer: Viewer, rect: Rect) -> List<Patch> {
  grain = viewer.lens.grain
  along = List.filled_by(pitch / grain + 1, i => 200 + i * grain)
  inward = List.filled_by(hem.ceil_div(grain), i => (i + 1) * grain)
  var sides = [
    along.map(by => inward.map(inset => (rect.left + by, rect.top - inset))),
    along.map(by => inward.map(inset => (rect.right - by, rect.bottom + inset))),
  ].list()
  if rect.top - rect.bottom >= 1000 {
    sides.push(along.map(by => inward.map(inset => (rect.left + inset, rect.top - by))))
    sides.push(along.map(by => inward.map(inset => (rect.right - inset, rect.bottom + by))))
  }

  sides
    .filter(side => side.all(cut => cut.all(((x, y)) => not viewer.is_near_her(x, y))))
    .map(side => side.map(cut => cut.map(((x, y)) => viewer.color_at(x, y))))
}

// A stitch may be thinner than a pixel, so it's measured by how much it changes a whole cut. That
// comes to about 25 mm of full color for a thin one, and to at least 45 for a thick one.
fn stitches_in(patch: Patch, is_solid: Bool, grain: Int) -> Stitches {
  widths = patch.map(cut => if is_solid {
    cut.sum(it => max(darkest_trim - brightness(it), 0)) * grain / darkest_trim
  } else {
    cut.sum(brightness) * grain / 255
  })

  widest = widths.max() else panic("a patch has cuts")
  if widest < 5 { return :plain }
  brightest = patch.flat_map(cut => cut).max_by(brightness) else panic("a patch has pixels")
  thread = if is_solid { black } else { hue(brightest) }
  if widest < 35 { :thin(thread) } else { :thick(thread) }
}

// What a surface looks like in one frame.
data Look { stitches: Stitches, patches: List<Patch> }

fn look_at(viewer: Viewer, surface: Surface) -> Look {
  is_solid = viewer.run.scene(viewer.street).is_solid(surface)
  patches = patches_of(viewer, surface.rect)
  sides = patches.map(it => stitches_in(it, is_solid, viewer.lens.grain))
  stitches = sides.first() else panic("she hides the whole surface")
  expect (viewer.run.tick, surface, sides) == (viewer.run.tick, surface, sides.map(_ => stitches))
  Look { stitches, patches }
}

// She has to be standing still. Returns the stitches, and whether they've moved by the next frame.
fn watch(edit viewer: Viewer, surface: Surface, tick: Int) -> (Stitches, Bool) {
  viewer.idle_until(tick)
  before = look_at(viewer, surface)
  viewer.idle_until(tick + stride)
  (before.stitches, look_at(viewer, surface).patches != before.patches)
}

fn find(street: Street, kind: Kind, left: Int) -> Surface {
  street.surfaces.first_where(it => it.kind == kind and it.rect.left == left)
    else panic("the street has one there")
}

test "black surfaces have still stitches in their paint, which thicken and crawl before dawn comes" {
  set_time_limit(240s)
  var viewer = Viewer(1, :close)
  street = copy viewer.street
  expect look_at(viewer, find(street, :awning, 6500)).stitches == :thin(red)
  expect look_at(viewer, find(street, :roof, 14_500)).stitches == :thin(blue)

  // Daylight reaches this roof at 22.52 s.
  roof = find(street, :roof, 1500)
  expect watch(edit viewer, roof, 1290) == (:thin(red), false)
  expect watch(edit viewer, roof, 1320) == (:thick(red), true)
  expect watch(edit viewer, roof, 1356) == (:plain, false)
}

// Follows the lamplighter until letting go would leave her inside the surface.
fn way_into(street: Street, surface: Surface) -> List<Keys> {
  way = way_through(1).route
  var run = Run {}
  for tick, keys in way {
    var stopped = copy run
    for _ in 0..second { stopped.step(street, Keys {}) }
    if tick % stride == 0 and stopped.runner.body.overlaps(surface.rect) { return way[..tick] }
    run.step(street, keys)
  }

  panic("she can't stop there")
}

test "a shutter has thick stitches before it opens, and for as long as it waits for her" {
  set_time_limit(480s)
  var viewer = Viewer(1, :whole_street)
  street = copy viewer.street
  (opening, closing) = (find(street, :shutter, 88_500), find(street, :shutter, 127_500))
  route = way_into(street, closing) + List.filled(50 * second, Keys {})
  viewer.follow(route, 1170)
  expect viewer.run.scene(street).is_solid(opening)
  expect look_at(viewer, opening).stitches == :thick(black)

  // Daylight reaches the other at 47.52 s.
  viewer.follow(route, 46 * second)
  expect watch(edit viewer, closing, 46 * second) == (:thin(blue), false)
  expect watch(edit viewer, closing, 49 * second) == (:thick(blue), true)
  expect brightness(viewer.color_at(128_000, 2500)) == 0
}

test "paving has thick stitches before a borrowed lamp goes dark, and before a thrown one lands" {
  set_time_limit(240s)
  var viewer = Viewer(1, :close)
  street = copy viewer.street
  paving = find(street, :paving, 5500)
  viewer.use_jar()
  expect look_at(viewer, paving).stitches == :thick(black)
  expect watch(edit viewer, paving, 30) == (:thick(black), true)
  expect watch(edit viewer, paving, 60) == (:thin(blue), false)
  expect watch(edit viewer, paving, 210) == (:thick(blue), true)
  expect watch(edit viewer, paving, 240) == (:plain, false)
  viewer.idle_until(360)
  viewer.use_jar()
  viewer.idle_until(390)
  expect [3500, 5500, 7500, 9500, 11_500, 13_500].map(
    left => look_at(viewer, find(street, :paving, left)).stitches
  ) == [:thin(blue), :thick(blue), :thin(red), :thick(blue), :thick(blue), :thin(blue)]
  expect watch(edit viewer, paving, 420) == (:plain, false)
  expect watch(edit viewer, paving, 570) == (:thick(black), true)
}

test "paving has thick stitches before a light that was kept through a fall lands" {
  set_time_limit(240s)
  var viewer = Viewer(1, :close)
  viewer.follow(fall_with_full_jar(), 360)
  viewer.use_jar()
  viewer.idle_until(390)
  for left in [5500, 9500, 11_500] {
    expect look_at(viewer, find(viewer.street, :paving, left)).stitches == :thick(blue)
  }
}

test "a shutter that she's inside when her own light lands waits for her, with thick stitches" {
  set_time_limit(480s)
  right = Keys { steer: :right }
  var route = way_on(jar_frame(), 119_000)
  while run_of(route).runner.x() < 121_000 { route += List.filled(stride, right) }
  thrower = run_of(route)
  expect thrower.runner.x() <= 122_000 and thrower.runner.speed_x == 150
  expect thrower.tick < 40 * second and thrower.jar.light() == blue
  route += jar_frame(keys: right)
  while run_of(route).runner.x() < 127_000 { route += List.filled(stride, right) }
  route += List.filled(second, Keys {})

  var viewer = Viewer(1, :close)
  shutter = copy find(viewer.street, :shutter, 127_500)
  viewer.follow(route, route.size)
  expect watch(edit viewer, shutter, route.size) == (:thick(blue), true)
  expect brightness(viewer.color_at(128_000, 2500)) == 0
  route += List.filled(stride, Keys {}) + List.filled(3 * stride, right)
  viewer.follow(route, route.size)
  expect hue(viewer.color_at(128_000, 2500)) == blue and look_at(viewer, shutter).stitches == :plain
  viewer.idle_until(thrower.tick + 4 * second)
  expect brightness(viewer.color_at(128_000, 2500)) == 0
}

// The signal changes at 6 seconds, while she is inside the road.
test "paving that's waiting for her has thick stitches too" {
  set_time_limit(240s)
  var viewer = Viewer(33, :close)
  viewer.follow(way_through(33).route, 6 * second)
  scene = viewer.run.scene(viewer.street)
  waiting = viewer.street.surfaces.filter(it => scene.is_waiting(it))
  expect waiting.map(it => (it.kind, scene.is_about_to_change(it))) == [(:paving, false)]
  expect look_at(viewer, waiting[0]).stitches == :thick(waiting[0].paint)
}

// She stays at the start, so nothing is waiting for her.
fn stitches_due(street: Street, surface: Surface, tick: Int) -> Stitches {
  scene = Run { tick }.scene(street)
  is_solid = scene.is_solid(surface)
  if scene.is_about_to_change(surface) {
    return :thick(if is_solid { black } else { surface.paint })
  }

  if is_solid { :plain } else { :thin(surface.paint) }
}

fn stitches_around(street: Street, surface: Surface, tick: Int) -> (Stitches, Stitches) {
  (earlier, later) = (max(tick - 2 * stride, 0), max(tick + 2 * stride, 0))
  (stitches_due(street, surface, earlier), stitches_due(street, surface, later))
}

// Under a lamp with two colors, the very same changes come round again and again.
fn has_new_change(street: Street, surface: Surface, tick: Int) -> Bool {
  change = stitches_around(street, surface, tick)
  change.0 != change.1 and change != stitches_around(street, surface, tick - 2 * lamp.turn)
}

// Frames are taken in pairs, to see what crawls. A surface is watched from just before each new
// change to its stitches until a whole pair after it, and once in 20 seconds otherwise.
test "every surface of a street has true stitches, from night until full day" {
  set_time_limit(1200s)
  var viewer = Viewer(1, :whole_street), warned = Set<(Kind, Color)>()
  street = copy viewer.street
  for tick in 0..75 * second by 2 * stride {
    next = tick + stride
    watched =
      street.surfaces.filter(it => tick % (20 * second) == 0 or has_new_change(street, it, tick))
    if watched.is_empty() { continue }
    viewer.idle_until(tick)
    looks = watched.map(it => look_at(viewer, it))
    viewer.idle_until(next)
    for i, surface in watched {
      (first, last) = (looks[i], look_at(viewer, surface))
      expect (tick, surface, first.stitches, last.stitches)
        == (tick, surface, stitches_due(street, surface, tick), stitches_due(street, surface, next))
      if first.stitches != last.stitches or first.stitches == :plain { continue }
      crawls = first.patches != last.patches
      expect (tick, surface, crawls) == (tick, surface, first.stitches is :thick(_))
      if first.stitches is :thick(thread) { warned.add((surface.kind, thread)) }
    }
  }

  // Every kind was seen about to turn solid. No wall or roof of this street ever gives way.
  for kind in Kind.all {
    expect warned.any(((it, thread)) => it == kind and thread != black)
    expect warned.has((kind, black)) == (kind is not :wall | :roof)
  }
}
