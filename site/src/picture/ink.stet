// Colors and shapes that the rest of the picture shares. The pen works in the rules' own
// millimeters, with y going up.
import browser
import math { tau }
import ../rules/color { Color }
import ../rules/rect { Rect }

pub type Pen = CanvasRenderingContext2D

pub data Ink { red: Int, green: Int, blue: Int }

pub const night = Ink { red: 16, green: 13, blue: 38 }

// Blue is lightened and red is warmed, so that every color stands well clear of black.
table mix(has_red: Bool, has_green: Bool, has_blue: Bool) -> (Int, Int, Int) {
  false | false | false => (0, 0, 0)
  true  | false | false => (255, 66, 88)
  false | true  | false => (52, 235, 130)
  false | false | true  => (72, 128, 255)
  true  | true  | false => (255, 222, 72)
  true  | false | true  => (255, 96, 226)
  false | true  | true  => (64, 230, 255)
  true  | true  | true  => (255, 248, 236)
}

pub fn Ink.of(shade: Color) -> Ink {
  // The screen is black just where the rules say so. Anything else has a channel that's bright.
  claim if shade == color.black {
    result == Ink { red: 0, green: 0, blue: 0 }
  } else {
    result.red >= 200 or result.green >= 200 or result.blue >= 200
  }

  (red, green, blue) = mix(shade.has_red, shade.has_green, shade.has_blue)
  Ink { red, green, blue }
}

pub fn Ink.css(self, alpha: F64 = 1.0) -> Text {
  "rgb({@red} {@green} {@blue} / {alpha.to_fixed(3)})"
}

// The share runs from 0, which is all this ink, to 1, which is all the other.
pub fn Ink.toward(self, other: Ink, share: F64) -> Ink {
  Ink {
    red: between(@red, other.red, share),
    green: between(@green, other.green, share),
    blue: between(@blue, other.blue, share),
  }
}

fn between(from: Int, to: Int, share: F64) -> Int {
  (F64(from) + F64(to - from) * share.clamp(0.0, 1.0)).to_int_clamped(0, 255)
}

pub fn fill(pen: Pen, rect: Rect) {
  pen.fill_rect(rect.left, rect.bottom, rect.right - rect.left, rect.top - rect.bottom)
}

pub fn disc(pen: Pen, x: F64, y: F64, radius: F64) {
  pen.begin_path()
  pen.arc(x, y, radius, 0, tau)
  pen.fill()
}

pub fn glow(pen: Pen, x: F64, y: F64, radius: F64, ink: Ink, strength: F64) {
  halo = pen.create_radial_gradient(x, y, 0, x, y, radius)
  halo.add_color_stop(0, ink.css(alpha: strength))
  halo.add_color_stop(0.4, ink.css(alpha: strength * 0.3))
  halo.add_color_stop(1, ink.css(alpha: 0.0))
  pen.fill_style = halo
  disc(pen, x, y, radius)
}

pub fn stroke_through(pen: Pen, points: [(F64, F64)]) {
  pen.begin_path()
  for (x, y) in points { pen.line_to(x, y) }
  pen.stroke()
}

// A line with a dark edge, which shows against anything.
pub fn outline(pen: Pen, points: [(F64, F64)], tint: Str, width: Int) {
  pen.save()
  pen.line_cap = :round
  pen.line_join = :round
  for (paint, swell) in [(night.css(), 80), (Text(tint), 0)] {
    pen.stroke_style = paint
    pen.line_width = width + swell
    stroke_through(pen, points)
  }

  pen.restore()
}

// Writes a line that's centered on the point, and is no wider than `room`.
pub fn write(pen: Pen, text: Str, x: Int, y: Int, size: Int, room: Int = 20_000) {
  pen.save()
  pen.translate(x, y)

  // Browsers draw a font badly at hundreds of pixels, so it's set small and scaled up.
  pen.scale(10, -10)
  pen.font = "700 {size / 10}px ui-rounded, system-ui, sans-serif"
  pen.text_align = :center
  pen.text_baseline = :middle
  pen.fill_text(text, 0, 0, room / 10)
  pen.restore()
}

// A number from 0 to 1 that looks random, but is the same in every frame.
pub fn scatter(seed: Int, salt: Int) -> F64 {
  wave = (F64(seed) * 12.9898 + F64(salt) * 78.233).sin() * 43_758.5453
  wave - wave.floor()
}
