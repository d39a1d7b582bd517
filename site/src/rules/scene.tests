import ./color { black, blue, green, red, white, yellow }
import ./dawn
import ./lamp { Beam, Lamp }
import ./loan { Throw }

const awning = Rect { left: 0, right: 3000, bottom: 2500, top: 3000 }
const far_away = Rect { left: 90_000, right: 90_600, bottom: 0, top: 1400 }
const beam = Beam { x: 1500, top: 6000, bottom: 0, mouth: 500, spread: 3500 }

fn sign(shade: Color, out_at: Int = 1000) -> Lamp {
  Lamp { fixture: :sign("BAR"), beam, color: shade, out_at }
}

fn seen(paint: Color, lamps: List<Lamp>, tick: Int, shadow: Rect = far_away) -> Color {
  street = Street { surfaces: [], lamps, door: far_away }
  Scene { street, tick, shadow }.color_of(Surface { kind: :awning, rect: awning, paint })
}

test "a red awning is black under a green sign, and red under a red one" {
  expect seen(red, [sign(green)], 0) == black
  expect seen(red, [sign(red)], 0) == red
  expect seen(white, [], 0) == black
}

test "lamps add up, and each takes its color away when it goes out" {
  lamps: List<Lamp> = [sign(red, out_at: 100), sign(green, out_at: 200)]
  expect seen(white, lamps, 99) == yellow
  expect seen(white, lamps, 100) == green
  expect seen(white, lamps, 200) == black
}

test "a lamp with two colors changes every two seconds" {
  signal = Lamp { ..sign(red), other_color: green }
  expect [0, 119, 120, 239, 240].map(tick => seen(yellow, [signal], tick))
    == [red, red, green, green, red]
}

test "dawn lights a surface from the moment that it passes its top" {
  expect seen(blue, [], 2850) == black
  expect seen(blue, [], 2851) == blue
}

test "a surface waits while the runner is in it, but not while she stands on it" {
  inside = Rect { left: 2999, right: 3599, bottom: 2999, top: 4399 }
  on_top = Rect { ..inside, bottom: 3000 }
  expect seen(blue, [], dawn.daybreak, shadow: inside) == black
  expect seen(blue, [], dawn.daybreak, shadow: on_top) == blue
}

test "a beam touches only what's inside its outline" {
  // Halfway down, this beam reaches 2 m to each side, and so from -0.5 m to 3.5 m.
  halfway = Rect { left: 3499, right: 5000, bottom: 3000, top: 3500 }
  expect beam.touches(halfway)
  expect not beam.touches(Rect { ..halfway, left: 3500 })
  expect beam.touches(Rect { ..halfway, left: -2000, right: -499 })
  expect not beam.touches(Rect { ..halfway, left: -2000, right: -500 })
  expect not beam.touches(Rect { ..awning, bottom: 6000, top: 7000 })
  expect not beam.touches(Rect { ..awning, bottom: -500, top: 0 })
}

// Returns the ticks at which the awning is solid, and those at which it has a warning.
fn solid_and_warned(lamps: List<Lamp>, loans: [Loan]) -> (List<Int>, List<Int>) {
  street = Street { surfaces: [], lamps, door: far_away }
  surface = Surface { kind: :awning, rect: awning, paint: red }
  (
    ticks(0, 600).filter(tick => Scene { street, tick, shadow: far_away, loans }.is_solid(surface)),
    ticks(0, 600)
      .filter(tick => Scene { street, tick, shadow: far_away, loans }.is_about_to_change(surface)),
  )
}

fn ticks(from: Int, to: Int) -> List<Int> { List.filled_by(to - from, i => from + i) }

test "a borrowed lamp shines through a whole warning, is dark for 3 seconds, and comes back" {
  expect solid_and_warned([sign(red)], [Loan { lamp: sign(red), taken_at: 99 }])
    == (ticks(0, 145) + ticks(325, 600), ticks(100, 145) + ticks(280, 325))
}

test "a lamp whose time comes while it's borrowed stays out, with no warning of a return" {
  lamp = sign(red, out_at: 325)
  expect solid_and_warned([lamp], [Loan { lamp, taken_at: 99 }]) == (ticks(0, 145), ticks(100, 145))
}

test "borrowing one lamp leaves the light of another" {
  lamps: List<Lamp> = [sign(red), sign(red, out_at: 2000)]
  expect solid_and_warned(lamps, [Loan { lamp: sign(red), taken_at: 99 }]) == (ticks(0, 600), [])
}

// This lamp shows red until tick 120, and green by the time that its light lands.
test "a thrown light shines for 3 seconds after a whole warning, in the color that was taken" {
  lamp = Lamp { ..sign(red), other_color: green }
  throw = each(
    Throw { at: 149, x: -7500, y: 0, goes_left: false },
    Throw { at: 149, x: 10_500, y: 0, goes_left: true },
  )
  expect solid_and_warned([], [Loan { lamp, taken_at: 119, throw }])
    == (ticks(195, 375), ticks(150, 195) + ticks(330, 375))
  expect solid_and_warned([], [Loan { lamp, taken_at: 120, throw }]) == ([], [])
}
