import ./color { black, blue, green, red, white, yellow }
import ./dawn
import ./lamp { Beam, Lamp }

const awning = Rect { left: 0, right: 3000, bottom: 2500, top: 3000 }
const far_away = Rect { left: 90_000, right: 90_600, bottom: 0, top: 1400 }
const beam = Beam { x: 1500, top: 6000, bottom: 0, mouth: 500, spread: 3500 }

fn sign(shade: Color, out_at: Int = 1000) -> Lamp {
  Lamp { fixture: :sign("BAR"), beam, color: shade, out_at }
}

fn seen(paint: Color, lamps: List<Lamp>, tick: Int, shadow: Rect = far_away) -> Color {
  street = Street { surfaces: [], lamps, door: far_away }
  Scene { street, tick, shadow }.color_of(Surface { kind: :awning, rect: awning, paint })
}

test "a red awning is black under a green sign, and red under a red one" {
  expect seen(red, [sign(green)], 0) == black
  expect seen(red, [sign(red)], 0) == red
  expect seen(white, [], 0) == black
}

test "lamps add up, and each takes its color away when it goes out" {
  lamps: List<Lamp> = [sign(red, out_at: 100), sign(green, out_at: 200)]
  expect seen(white, lamps, 99) == yellow
  expect seen(white, lamps, 100) == green
  expect seen(white, lamps, 200) == black
}

test "a lamp with two colors changes every two seconds" {
  signal = Lamp { ..sign(red), other_color: green }
  expect [0, 119, 120, 239, 240].map(tick => seen(yellow, [signal], tick))
    == [red, red, green, green, red]
}

test "dawn lights a surface from the moment that it passes its top" {
  expect seen(blue, [], 2850) == black
  expect seen(blue, [], 2851) == blue
}

test "a surface waits while the runner is in it, but not while she stands on it" {
  inside = Rect { left: 2999, right: 3599, bottom: 2999, top: 4399 }
  on_top = Rect { ..inside, bottom: 3000 }
  expect seen(blue, [], dawn.daybreak, shadow: inside) == black
  expect seen(blue, [], dawn.daybreak, shadow: on_top) == blue
}

test "a beam touches only what's inside its outline" {
  // Halfway down, this beam reaches 2 m to each side, and so from -0.5 m to 3.5 m.
  halfway = Rect { left: 3499, right: 5000, bottom: 3000, top: 3500 }
  expect beam.touches(halfway)
  expect not beam.touches(Rect { ..halfway, left: 3500 })
  expect beam.touches(Rect { ..halfway, left: -2000, right: -499 })
  expect not beam.touches(Rect { ..halfway, left: -2000, right: -500 })
  expect not beam.touches(Rect { ..awning, bottom: 6000, top: 7000 })
  expect not beam.touches(Rect { ..awning, bottom: -500, top: 0 })
}
