// Checks that each surface is drawn from edge to edge, and no further, as what it is to her.
import test_tabs { TestColor }
import ./picture/ink { Ink }
import ./playing { way_through }
import ./rules/color { Color }
import ./rules/dawn { second }
import ./rules/rect { Rect }
import ./rules/scene { Scene }
import ./rules/street { Surface }
import ./viewing { Viewer, brightness, hue }

with test_tabs

// Stitches keep within this much of an edge.
const hem = 120

// A stretch this long has a whole gap between stitches, even where two of them join at a corner.
const stretch = 600

// What a person would call the pixel. Trim shades a color, but leaves the same channels strongest.
fn reading(pixel: TestColor, blackest: Int = 0) -> Color? {
  if brightness(pixel) <= blackest { return color.black }
  if brightness(pixel) < 110 { none } else { hue(pixel) }
}

// The two ends of a span, and its middle.
fn stops(from: Int, to: Int, inset: Int) -> List<Int> {
  [from + inset, (from + to) / 2, to - inset]
}

// A pixel's worth at a time, along the stretch at each end of a span and the one in its middle.
fn stretches(from: Int, to: Int, grain: Int) -> List<List<Int>> {
  length = min(stretch, to - from - 2 * grain)
  stops(from, to, grain + length / 2)
    .map(middle => List.filled_by(length / grain + 1, i => middle - length / 2 + i * grain))
}

// Rows of places along each side, this far inside the edge.
fn rows_along_edges(rect: Rect, inset: Int, grain: Int) -> List<List<(Int, Int)>> {
  var rows = List<List<(Int, Int)>>()
  for xs in stretches(rect.left, rect.right, grain) {
    for y in [rect.bottom + inset, rect.top - inset] { rows.push(xs.map(x => (x, y))) }
  }

  for ys in stretches(rect.bottom, rect.top, grain) {
    for x in [rect.left + inset, rect.right - inset] { rows.push(ys.map(y => (x, y))) }
  }

  rows
}

fn is_readable(viewer: Viewer, x: Int, y: Int) -> Bool {
  viewer.sees(x, y) and not viewer.is_near_her(x, y)
}

// Returns the places that are drawn wrongly.
fn flaws_in(viewer: Viewer, surface: Surface) -> List<(Text, Int, Int)> {
  (rect, grain) = (surface.rect, viewer.lens.grain)
  scene = viewer.run.scene(viewer.street)
  shown = if scene.is_solid(surface) { scene.color_of(surface) } else { color.black }
  var flaws = List<(Text, Int, Int)>()
  for x in stops(rect.left, rect.right, hem + grain) {
    for y in stops(rect.bottom, rect.top, hem + grain) {
      if is_readable(viewer, x, y) and reading(viewer.color_at(x, y)) != shown {
        flaws.push(("wrong color", x, y))
      }
    }
  }

  for row in rows_along_edges(rect, grain, grain) {
    if not row.all(((x, y)) => is_readable(viewer, x, y)) { continue }

    // A stitch that's thinner than a pixel bleeds a little into its gaps. No scenery is that dark.
    if not row.any(((x, y)) => reading(viewer.color_at(x, y), blackest: 8) == shown) {
      flaws.push(("short of its edge", row[0].0, row[0].1))
    }
  }

  fill = Ink.of(shown)
  for row in rows_along_edges(rect, -grain - 1, grain) {
    (x, y) = row[row.size / 2]
    if not is_readable(viewer, x, y) or viewer.is_near_a_surface(x, y) { continue }
    pixel = viewer.color_at(x, y)
    if (pixel.r, pixel.g, pixel.b) == (fill.red, fill.green, fill.blue) {
      flaws.push(("past its edge", x, y))
    }
  }

  flaws
}

// Returns how many surfaces were in sight.
fn expect_surfaces_as_they_are(viewer: Viewer) -> Int {
  in_sight = viewer.street.surfaces.filter(it => it.rect.overlaps(viewer.view()))
  for surface in in_sight {
    expect (viewer.run.tick, surface, flaws_in(viewer, surface)) == (viewer.run.tick, surface, [])
  }

  in_sight.size
}

test "the whole street is drawn as it is, from night until full day" {
  set_time_limit(960s)
  var viewer = Viewer(270_109, :whole_street)
  for time in [0, 33, 59, 66, 105] {
    viewer.idle_until(time * second)
    expect expect_surfaces_as_they_are(viewer) == viewer.street.surfaces.size
  }
}

test "what's around her is drawn as it is, all the way home" {
  set_time_limit(240s)
  route = way_through(3).route
  var viewer = Viewer(3, :close)
  for tick in 0..route.size by 4 * second {
    viewer.follow(route, tick)
    expect expect_surfaces_as_they_are(viewer) > 10
  }
}

test "what's around her is drawn as it is, while lamps are dark and a thrown light shines" {
  set_time_limit(240s)
  var viewer = Viewer(1, :close)
  for (press, looks) in [(0, [30, 60, 210, 240]), (360, [420, 570, 600])] {
    viewer.idle_until(press)
    viewer.use_jar()
    for tick in looks {
      viewer.idle_until(tick)
      expect expect_surfaces_as_they_are(viewer) > 10
    }
  }
}

// Solid paving that's about to give way has black stitches, which nothing else on it comes near to.
fn shows_a_warning(viewer: Viewer, paving: Rect) -> Bool {
  xs = stretches(paving.left, paving.right, viewer.lens.grain)[1]
  xs.any(x => reading(viewer.color_at(x, paving.top - 70), blackest: 8) == color.black)
}

// The traffic signals swap one tick before daylight comes to the road. That's enough to drop her
// into it, and it then waits until she has fallen through.
test "just before daybreak, there's a warning on the paving that's about to give way, and no other" {
  set_time_limit(240s)
  var viewer = Viewer(1, :whole_street)
  viewer.idle_until(dawn.daybreak - second / 2)
  now = viewer.run.scene(viewer.street)
  paving = viewer.street.surfaces.filter(
    it => it.kind == :paving and it.rect.top == 0 and now.is_solid(it)
  )
  giving_way = paving.filter(it => not Scene { ..now, tick: dawn.daybreak }.is_solid(it))
  expect giving_way.size == 8
  expect paving.filter(it => shows_a_warning(viewer, it.rect)) == giving_way
}
