// Checks that beams and daylight are drawn where they light things.
import test_tabs { TestColor }
import ./ghosts/search
import ./rules/color { Color, Primary }
import ./rules/dawn { second }
import ./rules/lamp { Beam, turn }
import ./viewing { Viewer, around }

with test_tabs

// The sky fades, so a channel may change by this much from one frame to the next.
const drift = 3

fn level(pixel: TestColor, primary: Primary) -> Int {
  match primary {
    :red => pixel.r
    :green => pixel.g
    :blue => pixel.b
  }
}

// Places that are just inside and just outside both sides of a beam, and its foot.
fn places_round(beam: Beam, margin: Int) -> List<(Int, Int)> {
  var places: List<(Int, Int)> = [(beam.x, beam.bottom - margin)]
  for y in beam.bottom + margin..beam.top by 650 {
    var reach = 0
    while beam.touches(around(beam.x + reach, y, 1)) { reach += 10 }

    // A side that slants is further from a pixel along a row than it is straight across.
    clear = margin + margin * (beam.spread - beam.mouth) / (beam.top - beam.bottom)
    for by in [-reach - clear, -reach + clear, reach - clear, reach + clear] {
      places.push((beam.x + by, y))
    }
  }

  places
}

// Whether anything but a beam might change at this place: a glow, sparks or a countdown included.
fn is_busy(viewer: Viewer, x: Int, y: Int) -> Bool {
  tick = viewer.run.tick
  is_by_a_changing_lamp = viewer.street.lamps.any(it => {
    (across, up) = (x - it.beam.x, y - it.beam.top - 350)
    -1 * second <= it.out_at - tick <= 4 * second and across * across + up * up < 2100 * 2100
  })

  is_by_a_changing_lamp
    or (y - dawn.line(tick)).abs() < 150
    or viewer.is_near_a_surface(x, y)
    or viewer.is_near_her(x, y)
}

// A beam is drawn over scenery, so it's found by what changes in the frame when its lamp goes out.
test "every beam is drawn over just what it lights, in its own color, until its lamp goes out" {
  set_time_limit(240s)
  var viewer = Viewer(4, :whole_street), inside = 0, outside = 0
  for lamp in copy viewer.street.lamps {
    last_frame = (lamp.out_at - 1) / search.stride * search.stride

    // Other beams change too in a frame when the two-color lamps swap.
    if (last_frame + search.stride) % turn == 0 { continue }
    viewer.idle_until(last_frame)
    places =
      places_round(lamp.beam, 2 * viewer.lens.grain).filter(((x, y)) => not is_busy(viewer, x, y))
    lit = places.map(((x, y)) => viewer.color_at(x, y))
    viewer.idle_until(lamp.out_at)
    for i, (x, y) in places {
      (before, after) = (lit[i], viewer.color_at(x, y))
      is_inside = lamp.beam.touches(around(x, y, 1))
      light = if is_inside { lamp.shines(last_frame) } else { color.black }
      expect (x, y, is_lit_by(light, before, after)) == (x, y, true)
      if is_inside { inside += 1 } else { outside += 1 }
    }
  }

  expect inside > 400 and outside > 400
}

// Compares the last frame before a beam goes dark with the first one after.
fn expect_beam_to_go(edit viewer: Viewer, beam: Beam, light: Color, dark_at: Int) {
  viewer.idle_until(dark_at - search.stride)
  places = places_round(beam, 2 * viewer.lens.grain)
    .filter(((x, y)) => y < beam.top - 1800 and not is_busy(viewer, x, y))
  lit = places.map(((x, y)) => viewer.color_at(x, y))
  viewer.idle_until(dark_at)
  expect places.size >= 10
  for i, (x, y) in places {
    due = if beam.touches(around(x, y, 1)) { light } else { color.black }
    expect (x, y, is_lit_by(due, lit[i], viewer.color_at(x, y))) == (x, y, true)
  }
}

test "a borrowed lamp's beam goes, and the thrown light's is drawn over just what it lights" {
  set_time_limit(120s)
  var viewer = Viewer(1, :close)
  viewer.use_jar()
  open = Beam { x: 5500, top: 5000, bottom: -300, mouth: 1300, spread: 6000 }
  expect_beam_to_go(edit viewer, open, color.blue, 46)
  viewer.idle_until(6 * second)
  viewer.use_jar()
  thrown = Beam { x: 9000, top: 4000, bottom: -4000, mouth: 200, spread: 5000 }
  expect_beam_to_go(edit viewer, thrown, color.blue, 586)
}

// A beam takes each of its primaries at least a tenth of the way to full brightness, and
// the others at most a fifth.
fn is_lit_by(light: Color, lit: TestColor, unlit: TestColor) -> Bool {
  Primary.all.all(primary => {
    gain = level(lit, primary) - level(unlit, primary)
    if light == color.black { return gain.abs() <= drift }
    room = 255 - level(unlit, primary)
    if light.has(primary) { gain >= room / 10 - drift } else { gain <= room / 5 + drift }
  })
}

// This is on the plain strip at the far end of the yard's house, which is 9 m high.
const pilaster = -15_420

test "the edge of daylight is drawn at the height that it has come down to" {
  set_time_limit(120s)
  var viewer = Viewer(1, :close)
  for time in 3..=75 by 6 {
    viewer.idle_until(time * second)
    line = dawn.line(viewer.run.tick)
    edge = viewer.color_at(pilaster, line + 17).g
    expect edge > viewer.color_at(pilaster, line - 60).g + 25
    expect edge > viewer.color_at(pilaster, line + 100).g + 15

    // The house is in sunlight above the line, and in the night below it.
    for y in 100..9000 by 200 {
      if (y - line).abs() > 60 { expect (viewer.color_at(pilaster, y).r > 110) == (y > line) }
    }
  }
}
