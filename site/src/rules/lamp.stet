import ./color { Color }
import ./dawn
import ./rect { Rect }

// A lamp with two colors shows each of them for this long.
pub const turn = 2 * dawn.second

// A beam shines straight down from `top` to `bottom`. It reaches `mouth` to each side of `x` at the
// top, and widens evenly to `spread` at the bottom.
pub data Beam { x: Int, top: Int, bottom: Int, mouth: Int, spread: Int }

pub type Fixture = street_lamp | lantern | signal | sign(word: Text)

pub data Lamp {
  fixture: Fixture,
  beam: Beam,
  color: Color,
  other_color: Color? = none,
  out_at: Int,
}

pub fn Beam.touches(self, rect: Rect) -> Bool {
  if rect.bottom >= @top or rect.top <= @bottom or @bottom >= @top { return false }

  // The beam is widest at the lowest height that they share.
  depth = @top - max(rect.bottom, @bottom)
  reach = @mouth + (@spread - @mouth) * depth / (@top - @bottom)
  rect.left < @x + reach and @x - reach < rect.right
}

pub fn Lamp.shines(self, tick: Int) -> Color {
  claim (tick >= @out_at and result == color.black)
    or (tick < @out_at and (result == @color or result == @other_color))

  if tick >= @out_at { return color.black }
  if @other_color is some(other) and tick / turn % 2 == 1 { other } else { @color }
}
