// Checks that each lamp's dial shows how much is left of its last three seconds.
import math { tau }
import test_tabs { TestColor }
import ./ghosts/search
import ./picture/ink { Ink }
import ./rules/dawn { second }
import ./rules/lamp { Lamp }
import ./rules/runner { Keys }
import ./viewing { Viewer }

with test_tabs

const iron = TestColor { r: 25, g: 21, b: 51, a: 255 }
const spokes = 30

// How many of the places round a dial are in the lamp's own color, and how many are its bare face.
// One that's on the edge between those is neither.
data Dial { lit: Int, bare: Int }

// None of the places is on the lamp's post, which is iron too.
fn dial_of(viewer: Viewer, lamp: Lamp) -> Dial? {
  light = Ink.of(lamp.shines(min(viewer.run.tick, lamp.out_at - 1)))
  var lit = 0, bare = 0, off_the_post = 0
  for spoke in 0..spokes {
    angle = tau * (F64(spoke) + 0.5) / F64(spokes)
    (across, up) = (whole(190.0 * angle.sin()), whole(190.0 * angle.cos()))
    pixel = viewer.color_at(lamp.beam.x + across, lamp.beam.top - 550 + up)
    is_lit = (pixel.r, pixel.g, pixel.b) == (light.red, light.green, light.blue)
    if is_lit { lit += 1 }
    if pixel == iron { bare += 1 }
    if is_lit or (pixel == iron and across.abs() > 130) { off_the_post += 1 }
  }

  if off_the_post == 0 { none } else { Dial { lit, bare } }
}

fn whole(length: F64) -> Int { length.round().to_int() else panic("a dial is small") }

// A spoke stands for a tenth of a second. `blur` is how many may fall on the two edges.
fn is_true(dial: Dial?, ticks_left: Int, blur: Int) -> Bool {
  if not 0 < ticks_left <= 3 * second { return dial is none }
  Dial { lit, bare } = dial else return false
  due = ticks_left * spokes / (3 * second)
  lit <= due + 1 and bare <= spokes - due and lit + bare >= spokes - blur
}

test "the CAFE sign's dial appears with three seconds to go, and empties as the sign goes out" {
  set_time_limit(120s)
  var viewer = Viewer(1, :close)
  cafe = viewer.street.lamps.first_where(it => it.beam.x == 17_500) else panic("there's a sign")
  expect cafe.fixture == :sign("CAFE") and cafe.out_at == 5 * second
  for tenths in 19..=51 {
    viewer.idle_until(tenths * 6)
    dial = dial_of(viewer, cafe)
    if tenths is 19 | 50 | 51 { expect dial is none }
    if tenths == 35 { expect dial == Dial { lit: 15, bare: 15 } }
    expect (tenths, dial, is_true(dial, 300 - tenths * 6, blur: 2)) == (tenths, dial, true)
  }
}

fn open_sign(viewer: Viewer) -> Lamp {
  viewer.street.lamps.first_where(it => it.beam.x == 5500) else panic("there's a sign")
}

// The middle of a ring is bare, where a dial is lit.
fn has_ring(viewer: Viewer, lamp: Lamp) -> Bool {
  (x, y) = (lamp.beam.x, lamp.beam.top - 550)
  [-70, 70].all(across => viewer.color_at(x + across, y + 50) == iron)
}

test "a borrowed lamp's dial runs out as it goes dark, and a ring then closes until it's back" {
  set_time_limit(120s)
  var viewer = Viewer(1, :close)
  open = open_sign(viewer)
  viewer.use_jar()
  for tick in 6..=318 by 12 {
    viewer.idle_until(tick)
    dial = dial_of(viewer, open)
    is_right = if 46 <= tick < 226 {
      has_ring(viewer, open) and ((dial?.lit else 0) - (tick - 46) / 6).abs() <= 1
    } else {
      is_true(dial, (if tick < 46 { 46 } else { 320 }) - tick, blur: 2)
    }

    expect (tick, dial, is_right) == (tick, dial, true)
  }
}

test "a dark lamp that isn't coming back shows nothing" {
  set_time_limit(120s)
  var viewer = Viewer(1, :close)
  viewer.follow(List.filled(30, Keys { steer: :right }), 30)
  viewer.idle_until(3 * second)
  viewer.use_jar()
  expect viewer.tab.is_visible("Jar: blue")
  for tick in [240, 270, 330, 420] {
    viewer.idle_until(tick)
    expect dial_of(viewer, open_sign(viewer)) is none
    expect viewer.tab.is_visible("Jar: blue")
  }
}

test "a thrown light has a true dial for as long as it shines" {
  set_time_limit(120s)
  var viewer = Viewer(1, :close)
  viewer.use_jar()
  viewer.idle_until(6 * second)
  viewer.use_jar()
  open = open_sign(viewer)
  hanging = Lamp { ..open, beam: lamp.Beam { ..open.beam, x: 9000, top: 4000 }, out_at: 586 }
  for tick in 366..=600 by 12 {
    viewer.idle_until(tick)
    dial = dial_of(viewer, hanging)
    expect (tick, dial, is_true(dial, 586 - tick, blur: 2)) == (tick, dial, true)
  }
}

// A lamp is watched in every frame from 4 seconds before it goes out until just after, and once in
// 5 seconds otherwise.
test "every lamp of a street has a true dial in its last three seconds, and none before or after" {
  set_time_limit(960s)
  var viewer = Viewer(1, :whole_street), seen = 0
  lamps = copy viewer.street.lamps
  for tick in 0..=90 * second by search.stride {
    watched = lamps.filter(it => -12 <= it.out_at - tick <= 4 * second or tick % (5 * second) == 0)
    for lamp in watched {
      viewer.idle_until(tick)
      dial = dial_of(viewer, lamp)
      expect (tick, lamp, dial, is_true(dial, lamp.out_at - tick, blur: 6))
        == (tick, lamp, dial, true)
      if dial is not none { seen += 1 }
    }
  }

  expect seen == 30 * lamps.size
}
