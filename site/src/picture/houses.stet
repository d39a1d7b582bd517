// The house fronts are muted and never black, so that nobody takes them for surfaces.
import browser
import math { pi }
import ./camera { Camera }
import ./ink { Ink, Pen, scatter }
import ../rules/dawn
import ../rules/rect { Rect }
import ../rules/street { Street }

const plasters: List<Ink> = [
  Ink { red: 56, green: 44, blue: 98 },
  Ink { red: 44, green: 46, blue: 96 },
  Ink { red: 66, green: 42, blue: 88 },
  Ink { red: 42, green: 50, blue: 88 },
]

const sunlight = Ink { red: 255, green: 168, blue: 128 }
const lamplight = Ink { red: 255, green: 208, blue: 120 }

pub fn draw(pen: Pen, camera: Camera, street: Street, tick: Int) {
  draw_fronts(pen, camera, street, 0.0)

  // They're drawn again in sunlight, as far down as dawn has come.
  line = max(dawn.line(tick), camera.view.bottom)
  pen.save()
  pen.begin_path()
  pen.rect(camera.view.left, line, camera.view.right - camera.view.left, camera.view.top - line)
  pen.clip()
  draw_fronts(pen, camera, street, 0.5)
  pen.restore()
  draw_edge_of_day(pen, camera.view, dawn.line(tick))
  draw_door(pen, street.door)
}

fn draw_fronts(pen: Pen, camera: Camera, street: Street, sunniness: F64) {
  for i, front in street.fronts {
    if not camera.sees(front.left - 200, front.right + 200) { continue }
    draw_front(pen, front, plasters[i % plasters.size].toward(sunlight, sunniness))
  }
}

fn draw_front(pen: Pen, front: Rect, plaster: Ink) {
  pen.fill_style = plaster.css()
  ink.fill(pen, front)
  pen.fill_style = plaster.toward(ink.night, 0.16).css()
  ink.fill(pen, Rect { ..front, right: front.left + 160 })
  ink.fill(pen, Rect { ..front, bottom: front.top - 900 })

  bays = max((front.right - front.left) / 2400, 1)
  bay_width = (front.right - front.left) / bays
  for bay in 0..bays {
    middle = front.left + bay * bay_width + bay_width / 2
    draw_window(
      pen,
      Rect { left: middle - 800, right: middle + 800, bottom: 500, top: 2200 },
      plaster,
    )
    for sill in 3700..front.top - 2000 by 2700 {
      draw_window(
        pen,
        Rect { left: middle - 450, right: middle + 450, bottom: sill, top: sill + 1400 },
        plaster,
      )
    }
  }
}

fn draw_window(pen: Pen, pane: Rect, plaster: Ink) {
  is_awake = scatter(pane.left / 100, pane.bottom / 100) < 0.14
  glass = if is_awake { plaster.toward(lamplight, 0.26) } else { plaster.toward(ink.night, 0.3) }
  pen.fill_style = glass.css()
  ink.fill(pen, pane)
  pen.fill_style = plaster.css()
  pen.fill_rect((pane.left + pane.right) / 2 - 30, pane.bottom, 60, pane.top - pane.bottom)
  pen.fill_rect(pane.left, pane.top - 480, pane.right - pane.left, 60)
}

fn draw_edge_of_day(pen: Pen, view: Rect, line: Int) {
  if line < view.bottom - 2500 { return }
  haze = pen.create_linear_gradient(0, line, 0, line + 2500)
  haze.add_color_stop(0, sunlight.css(alpha: 0.3))
  haze.add_color_stop(1, sunlight.css(alpha: 0.0))
  pen.fill_style = haze
  ink.fill(pen, Rect { ..view, bottom: line, top: line + 2500 })
  pen.fill_style = lamplight.css(alpha: 0.55)
  ink.fill(pen, Rect { ..view, bottom: line, top: line + 35 })
}

fn draw_door(pen: Pen, door: Rect) {
  middle = (door.left + door.right) / 2
  radius = (door.right - door.left) / 2
  ink.glow(pen, F64(middle), 1100.0, 3000.0, lamplight, 0.5)
  for (swell, paint) in [(160, "#3a2140"), (0, "#ffd98c")] {
    pen.fill_style = paint
    pen.begin_path()
    pen.arc(middle, door.top - radius, radius + swell, 0, pi)
    pen.line_to(door.left - swell, door.bottom)
    pen.line_to(door.right + swell, door.bottom)
    pen.fill()
  }

  ink.write(pen, "HOME", middle, door.top + 600, 480)
  draw_cat(pen, door.right - 250)
}

// Someone has waited up.
fn draw_cat(pen: Pen, x: Int) {
  pen.fill_style = "#3a2140"
  pen.begin_path()
  pen.ellipse(x, 170, 150, 220, 0, 0, 2.0 * pi)
  pen.fill()
  ink.disc(pen, F64(x - 40), 440.0, 115.0)
  for ear in [x - 110, x + 30] {
    pen.begin_path()
    pen.move_to(ear - 50, 480)
    pen.line_to(ear, 640)
    pen.line_to(ear + 50, 480)
    pen.fill()
  }
}
