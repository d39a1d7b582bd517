import browser
import math { tau }
import ./camera { Camera }
import ./ink { Ink, Pen }
import ./sparks
import ../rules/color
import ../rules/dawn
import ../rules/lamp { Beam, Lamp }
import ../rules/loan { light_of, loan_of }
import ../rules/scene { Scene }

const iron = "#191533"
const dead_glass = "#4a4468"
const chalk = "#ffffff"

// A lamp shows a countdown for this long before it goes out.
const warning_ticks = 3 * dawn.second

pub fn draw(pen: Pen, camera: Camera, scene: Scene) {
  in_sight = scene.street.lamps.filter(lamp => is_in_sight(lamp.beam, camera))
  pen.global_composite_operation = :screen
  for lamp in in_sight {
    light = light_of(lamp, scene.tick, scene.loans)
    if light != color.black { draw_beam(pen, lamp.beam, Ink.of(light)) }
  }

  for loan in scene.loans {
    if loan.throw is some(throw) and throw.shines(scene.tick) {
      draw_beam(pen, throw.beam(), Ink.of(loan.color()))
    }
  }

  pen.global_composite_operation = :source_over
  for lamp in in_sight {
    draw_fixture(pen, lamp, light_of(lamp, scene.tick, scene.loans))
    draw_dial(pen, lamp, scene)
    last_light = light_of(lamp, lamp.out_at - 1, scene.loans)
    if last_light == color.black { continue }
    sparks.draw(pen, lamp.beam.x, lamp.beam.top + 400, Ink.of(last_light), scene.tick - lamp.out_at)
  }
}

// Four corners frame the lamp. If that's out of sight, an arrowhead at the edge points to it.
pub fn draw_mark(pen: Pen, camera: Camera, lamp: Lamp) {
  (x, y) = (F64(lamp.beam.x), F64(lamp.beam.top + 450))
  reach = match lamp.fixture {
    :sign(_) => 1650.0
    :signal => 1100.0
    :lantern | :street_lamp => 650.0
  }

  for side in [-1.0, 1.0] {
    edge = x + side * reach
    for end in [y - 750.0, y + 800.0] {
      inward = if end < y { 400.0 } else { -400.0 }
      ink.outline(pen, [(edge - side * 400.0, end), (edge, end), (edge, end + inward)], chalk, 90)
    }
  }

  seen_x = x.clamp(F64(camera.view.left), F64(camera.view.right))
  if seen_x == x { return }
  back = if x < seen_x { 1.0 } else { -1.0 }
  (tip, base) = (seen_x + back * 200.0, seen_x + back * 600.0)
  ink.outline(pen, [(base, y + 400.0), (tip, y), (base, y - 400.0)], chalk, 90)
}

// These are drawn before the houses, which hide the ones that aren't needed.
pub fn draw_posts(pen: Pen, camera: Camera, lamps: [Lamp]) {
  pen.fill_style = iron
  for lamp in lamps {
    (x, y) = (lamp.beam.x, lamp.beam.top)
    if y < 0 or not is_in_sight(lamp.beam, camera) { continue }
    match lamp.fixture {
      :sign(_) => for leg in [x - 800, x + 800] { pen.fill_rect(leg - 30, 0, 60, y) }
      :signal => pen.fill_rect(x - 50, 0, 100, y)
      :lantern => {
        pen.fill_rect(x + 600, 0, 55, y + 1050)
        pen.fill_rect(x - 80, y + 950, 700, 50)
      }
      :street_lamp => continue
    }
  }
}

fn is_in_sight(beam: Beam, camera: Camera) -> Bool {
  reach = beam.spread + 2000
  camera.sees(beam.x - reach, beam.x + reach)
}

// This is the same outline that `Beam.touches` tests.
fn draw_beam(pen: Pen, beam: Beam, light: Ink) {
  shine = pen.create_linear_gradient(0, beam.top, 0, beam.bottom)
  shine.add_color_stop(0, light.css(alpha: 0.42))
  shine.add_color_stop(0.35, light.css(alpha: 0.24))
  shine.add_color_stop(1, light.css(alpha: 0.14))
  pen.fill_style = shine
  pen.begin_path()
  pen.move_to(beam.x - beam.mouth, beam.top)
  pen.line_to(beam.x + beam.mouth, beam.top)
  pen.line_to(beam.x + beam.spread, beam.bottom)
  pen.line_to(beam.x - beam.spread, beam.bottom)
  pen.fill()
}

fn draw_fixture(pen: Pen, lamp: Lamp, light: color.Color) {
  (x, y) = (lamp.beam.x, lamp.beam.top)
  glass = if light == color.black { dead_glass } else { Ink.of(light).css() }
  if light != color.black {
    ink.glow(pen, F64(x), F64(y + 350), 2000.0, Ink.of(light), 0.5)
  }

  match lamp.fixture {
    :sign(word) => draw_sign(pen, x, y, word, glass)
    :street_lamp => draw_street_lamp(pen, x, y, glass)
    :lantern => draw_lantern(pen, x, y, glass)
    :signal => draw_signal(pen, x, y, light)
  }
}

fn draw_sign(pen: Pen, x: Int, y: Int, word: Str, glass: Str) {
  pen.begin_path()
  pen.round_rect(x - 1400, y, 2800, 1050, 300)
  pen.fill_style = "rgb(25 21 51 / 0.8)"
  pen.fill()
  pen.stroke_style = glass
  pen.line_width = 60
  pen.stroke()
  pen.fill_style = glass
  ink.write(pen, word, x, y + 490, 680, room: 2300)
}

fn draw_street_lamp(pen: Pen, x: Int, y: Int, glass: Str) {
  pen.fill_style = iron
  pen.fill_rect(x - 50, 0, 100, y)
  pen.fill_rect(x - 130, 0, 260, 700)
  pen.fill_rect(x - 340, y + 560, 680, 110)
  pen.fill_rect(x - 110, y + 660, 220, 130)
  pen.fill_style = glass
  pen.begin_path()
  pen.move_to(x - 180, y)
  pen.line_to(x + 180, y)
  pen.line_to(x + 280, y + 560)
  pen.line_to(x - 280, y + 560)
  pen.fill()
}

fn draw_lantern(pen: Pen, x: Int, y: Int, glass: Str) {
  pen.fill_style = glass
  pen.begin_path()
  pen.ellipse(x, y + 300, 330, 290, 0, 0, tau)
  pen.fill()
  pen.fill_style = iron
  pen.fill_rect(x - 150, y + 540, 300, 90)
  pen.fill_rect(x - 20, y + 600, 40, 400)
  pen.stroke_style = ink.night.css(alpha: 0.3)
  pen.line_width = 35
  pen.begin_path()
  pen.ellipse(x, y + 300, 140, 280, 0, 0, tau)
  pen.stroke()
}

fn draw_signal(pen: Pen, x: Int, y: Int, light: color.Color) {
  pen.fill_style = iron
  pen.begin_path()
  pen.round_rect(x - 850, y, 1700, 900, 450)
  pen.fill()
  for (offset, lens) in [(-400, color.red), (400, color.green)] {
    pen.fill_style = if light == lens { Ink.of(lens).css() } else { dead_glass }
    ink.disc(pen, F64(x + offset), F64(y + 450), 300.0)
  }
}

fn draw_dial(pen: Pen, lamp: Lamp, scene: Scene) {
  tick = scene.tick
  match loan_of(lamp, tick, scene.loans) {
    none => draw_countdown(pen, lamp.beam, lamp.shines(tick), lamp.out_at - tick)
    some(it) if tick < it.dark_at() =>
      draw_countdown(pen, lamp.beam, lamp.shines(tick), min(lamp.out_at, it.dark_at()) - tick)
    some(it) => draw_return(pen, lamp.beam, lamp.shines(it.ends_at()), it.ends_at() - tick)
  }
}

// A ring closes in the color that's coming back, so it isn't taken for a dial that empties.
fn draw_return(pen: Pen, beam: Beam, light: color.Color, ticks_left: Int) {
  if light == color.black { return }
  (x, y) = draw_face(pen, beam)
  pen.line_width = 140
  pen.line_cap = :butt
  for (thread, ticks) in [
    (Text(dead_glass), loan.span),
    (Ink.of(light).css(), loan.span - ticks_left),
  ] {
    pen.stroke_style = thread
    pen.begin_path()
    pen.arc(x, y, 230, tau / 4.0 - tau * F64(ticks) / F64(loan.span), tau / 4.0)
    pen.stroke()
  }
}

// Returns the middle of the dial.
fn draw_face(pen: Pen, beam: Beam) -> (Int, Int) {
  (x, y) = (beam.x, beam.top - 550)
  pen.fill_style = iron
  ink.disc(pen, F64(x), F64(y), 360.0)
  (x, y)
}

// The beam holds steady to its last tick, since a flicker would have to be a flicker underfoot too.
pub fn draw_countdown(pen: Pen, beam: Beam, light: color.Color, ticks_left: Int) {
  if not 0 < ticks_left <= warning_ticks { return }
  (x, y) = draw_face(pen, beam)
  pen.fill_style = Ink.of(light).css()
  pen.begin_path()
  pen.move_to(x, y)
  pen.arc(x, y, 290, tau / 4.0, tau / 4.0 + tau * F64(ticks_left) / F64(warning_ticks))
  pen.fill()
}
