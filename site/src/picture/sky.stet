// Everything that's behind the houses, and below them.
import browser
import math { pi }
import ./camera { Camera }
import ./ink { Ink, Pen, scatter }
import ../rules/dawn
import ../rules/rect { Rect }

// How a color changes between the start of a run, first light and full day.
data Fade { night: Ink, twilight: Ink, day: Ink }

fn rgb(red: Int, green: Int, blue: Int) -> Ink { Ink { red, green, blue } }

const zenith = Fade { night: rgb(20, 17, 54), twilight: rgb(58, 54, 128), day: rgb(104, 140, 204) }

const horizon = Fade {
  night: rgb(74, 42, 110),
  twilight: rgb(232, 112, 122),
  day: rgb(255, 204, 150),
}

const far_city = Fade {
  night: rgb(46, 33, 88),
  twilight: rgb(122, 72, 126),
  day: rgb(204, 152, 152),
}

const near_city = Fade {
  night: rgb(35, 28, 74),
  twilight: rgb(76, 52, 108),
  day: rgb(158, 118, 140),
}

const vaults = Fade { night: rgb(30, 25, 62), twilight: rgb(36, 29, 70), day: rgb(74, 56, 92) }

fn Fade.at(self, tick: Int) -> Ink {
  share = 2.0 * F64(tick) / F64(dawn.daybreak)
  if share < 1.0 { @night.toward(@twilight, share) } else { @twilight.toward(@day, share - 1.0) }
}

pub fn draw(pen: Pen, camera: Camera, tick: Int) {
  air = pen.create_linear_gradient(0, 15_000, 0, 3000)
  air.add_color_stop(0, zenith.at(tick).css())
  air.add_color_stop(1, horizon.at(tick).css())
  pen.fill_style = air
  ink.fill(pen, camera.view)
  draw_stars(pen, camera.view, tick)
  draw_skyline(pen, camera.view, far_city.at(tick), 5, 9500.0)
  draw_skyline(pen, camera.view, near_city.at(tick), 2, 6500.0)
  draw_vaults(pen, camera.view, vaults.at(tick))
}

fn draw_stars(pen: Pen, view: Rect, tick: Int) {
  darkness = 1.0 - F64(tick) / F64(dawn.daybreak) * 1.3
  if darkness <= 0.0 { return }
  for star in 0..70 {
    twinkle = 0.7 + 0.3 * (F64(tick) * 0.04 + F64(star)).sin()
    pen.fill_style = rgb(230, 226, 255).css(alpha: darkness * twinkle * scatter(star, 3))
    x = F64(view.left) + scatter(star, 1) * F64(view.right - view.left)
    y = 6000.0 + scatter(star, 2) * F64(view.top - 6000)
    pen.fill_rect(x, y, 50, 50)
  }

  x = F64(view.left) + 0.82 * F64(view.right - view.left)
  y = 11_900.0 - F64(tick) * 0.6
  moonlight = rgb(240, 232, 255)
  ink.glow(pen, x, y, 2200.0, moonlight, 0.2 * darkness)
  pen.fill_style = moonlight.css(alpha: darkness)
  pen.begin_path()
  pen.arc(x, y, 520, -0.75 * pi, 0.35 * pi)
  pen.quadratic_curve_to(x + 420.0, y - 280.0, x - 368.0, y - 368.0)
  pen.fill()
}

// A skyline goes by at a fraction of the street's speed, which makes it look far away.
fn draw_skyline(pen: Pen, view: Rect, stone: Ink, slowness: Int, tallest: F64) {
  width = 2200
  shift = view.left - view.left / slowness
  for tower in (view.left - shift).floor_div(width)..=(view.right - shift).floor_div(width) {
    left = F64(shift + tower * width)
    height = tallest * (0.45 + 0.55 * scatter(tower, slowness))
    pen.fill_style = stone.css()
    pen.fill_rect(left, 0, width + 30, height)
    if scatter(tower, 7) < 0.4 { pen.fill_rect(left + 500.0, height - 30.0, 900, 550) }
    if scatter(tower, 8) < 0.25 { pen.fill_rect(left + 900.0, height - 30.0, 60, 1500) }
    pen.fill_style = stone.toward(rgb(255, 214, 150), 0.22).css()
    for window_number in 0..4 {
      column = (scatter(tower, 20 + window_number) * 4.0).floor()
      row = (scatter(tower, 30 + window_number) * 6.0).floor()
      pen.fill_rect(left + 330.0 + column * 450.0, height - 700.0 - row * 500.0, 170, 230)
    }
  }
}

// The street stands on arches that fade into mist, so that a fall looks like a fall.
fn draw_vaults(pen: Pen, view: Rect, stone: Ink) {
  below = Rect { ..view, top: 0 }
  pen.fill_style = stone.css()
  ink.fill(pen, below)
  span = 4000
  shift = view.left / 4
  pen.fill_style = stone.toward(ink.night, 0.55).css()
  for arch in (view.left - shift).floor_div(span)..=(view.right - shift).floor_div(span) {
    middle = shift + arch * span + span / 2
    pen.begin_path()
    pen.arc(middle, -2700, 1600, 0, pi)
    pen.line_to(middle - 1600, view.bottom)
    pen.line_to(middle + 1600, view.bottom)
    pen.fill()
  }

  mist = pen.create_linear_gradient(0, -2000, 0, -6500)
  mist.add_color_stop(0, stone.css(alpha: 0.0))
  mist.add_color_stop(1, stone.toward(rgb(90, 70, 150), 0.2).css())
  pen.fill_style = mist
  ink.fill(pen, below)
}
