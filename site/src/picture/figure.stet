// Draws a runner from her pose. She fills her body's rectangle, apart from her scarf.
import browser
import ./ink { Ink, Pen }
import ../rules/color { Color }
import ../rules/runner { Runner, top_speed }

pub data Outfit { coat: Text, skin: Text, scarf: Text, outline: Text? = none }

// Points are measured from between her feet, with x going the way that she faces.
type Point = (F64, F64)

data Limbs { lean: F64, feet: [Point; 2], hands: [Point; 2] }

pub fn draw(pen: Pen, runner: Runner, outfit: Outfit, tick: Int) {
  pen.save()
  pen.translate(runner.x(), runner.body.bottom)
  if runner.faces_left { pen.scale(-1, 1) }
  pen.line_cap = :round
  pen.line_join = :round
  limbs = limbs_of(runner)

  // The outline keeps her visible against surfaces of every color.
  if outfit.outline is some(dark) { draw_body(pen, limbs, dark, dark, 70.0) }

  draw_scarf(pen, runner, limbs.lean, outfit.scarf, tick)
  draw_body(pen, limbs, outfit.coat, outfit.skin, 0.0)
  pen.stroke_style = outfit.scarf
  pen.line_width = 120
  ink.stroke_through(pen, [(limbs.lean - 110.0, 1010.0), (limbs.lean + 110.0, 990.0)])
  if outfit.outline is some(dark) { draw_face(pen, limbs.lean, dark) }
  pen.restore()
}

// It hangs at her back, and has a light in it or none.
pub fn draw_jar(pen: Pen, runner: Runner, light: Color?) {
  x = runner.x() + if runner.faces_left { 260 } else { -260 }
  y = runner.body.bottom + 380
  pen.begin_path()
  pen.round_rect(x - 160, y, 320, 400, 90)
  pen.stroke_style = ink.night.css()
  pen.line_width = 110
  pen.stroke()
  pen.fill_style = if light is some(it) { Ink.of(it).css() } else { "#4a4468" }
  pen.fill()
  pen.stroke_style = "#d9d4f2"
  pen.line_width = 35
  pen.stroke()
  pen.fill_style = "#c98a4b"
  pen.fill_rect(x - 120, y + 390, 240, 90)
}

fn limbs_of(runner: Runner) -> Limbs {
  effort = F64(runner.speed_x.abs()) / F64(top_speed)
  match runner.footing {
    :ground => striding(F64(runner.x()) / 420.0, effort)
    :air if runner.speed_y > 0 => Limbs {
      lean: 70.0 * effort,
      feet: [(200.0, 260.0), (-200.0, 60.0)],
      hands: [(270.0, 1130.0), (-260.0, 680.0)],
    }
    :air => Limbs {
      lean: 30.0 * effort,
      feet: [(170.0, 60.0), (-170.0, 180.0)],
      hands: [(290.0, 1020.0), (-290.0, 1080.0)],
    }
    :wall_on_left | :wall_on_right => Limbs {
      lean: -50.0,
      feet: [(250.0, 300.0), (230.0, 70.0)],
      hands: [(260.0, 1200.0), (-220.0, 720.0)],
    }
  }
}

// Her stride goes by distance and not by time, so her feet don't skate.
fn striding(phase: F64, effort: F64) -> Limbs {
  swing = phase.sin() * effort
  lift = phase.cos() * effort * 210.0
  Limbs {
    lean: 100.0 * effort,
    feet: [
      (60.0 + 260.0 * swing, 55.0 + max(lift, 0.0)),
      (-70.0 - 260.0 * swing, 55.0 + max(-lift, 0.0)),
    ],
    hands: [
      (130.0 - 240.0 * swing, 600.0 + 120.0 * effort),
      (-100.0 + 300.0 * swing, 600.0 + 120.0 * effort),
    ],
  }
}

fn draw_body(pen: Pen, limbs: Limbs, coat: Str, skin: Str, swell: F64) {
  lean = limbs.lean
  pen.stroke_style = coat
  pen.fill_style = coat
  pen.line_width = 115.0 + swell
  for (x, y) in limbs.feet {
    ink.stroke_through(pen, [(0.0, 560.0), (x / 2.0 + 70.0, (560.0 + y) / 2.0), (x, y)])
  }

  pen.line_width = 95.0 + swell
  for (x, y) in limbs.hands {
    ink.stroke_through(pen, [(lean, 920.0), ((lean + x) / 2.0 - 40.0, (860.0 + y) / 2.0), (x, y)])
  }

  ink.stroke_through(pen, [
    (lean - 60.0, 950.0),
    (lean + 60.0, 950.0),
    (150.0, 520.0),
    (-170.0 - lean / 2.0, 520.0),
    (lean - 60.0, 950.0),
  ])
  pen.fill()
  pen.fill_style = skin
  ink.disc(pen, lean * 1.2, 1210.0, 180.0 + swell / 2.0)
}

fn draw_face(pen: Pen, lean: F64, dark: Str) {
  x = lean * 1.2
  pen.fill_style = "#7a2f4a"
  pen.begin_path()
  pen.arc(x, 1210, 190, 0.5, 4.2)
  pen.fill()
  ink.disc(pen, x - 200.0, 1310.0, 90.0)
  pen.fill_style = dark
  ink.disc(pen, x + 90.0, 1200.0, 28.0)
}

// The scarf streams out behind her, and hangs when she's still.
fn draw_scarf(pen: Pen, runner: Runner, lean: F64, wool: Str, tick: Int) {
  back = 30.0 + F64(runner.speed_x.abs()) * 0.8
  drop = (F64(runner.speed_y) * 0.4 + 130.0 - back * 0.8).clamp(-110.0, 130.0)
  points = List.filled_by(7, i => {
    along = F64(i)
    flutter = (F64(tick) * 0.35 - along * 1.1).sin() * along * back * 0.1
    (lean - 80.0 - along * back, 1000.0 - along * drop * 0.8 + flutter)
  })

  pen.stroke_style = wool
  pen.line_width = 105
  ink.stroke_through(pen, points)
}
