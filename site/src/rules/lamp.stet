import ./color { Color }
import ./dawn
import ./rect { Rect }

// A lamp with two colors shows each of them for this long.
pub const turn = 2 * dawn.second

// A beam shines straight down from `top` to `bottom`. It reaches `mouth` to each side of `x` at the
// top, and widens evenly to `spread` at the bottom.
pub data Beam { x: Int, top: Int, bottom: Int, mouth: Int, spread: Int }
  where bottom < top and 0 < mouth <= spread

pub type Fixture = street_lamp | lantern | signal | sign(word: Text)

pub data Lamp {
  fixture: Fixture,
  beam: Beam,
  color: Color,
  other_color: Color? = none,
  out_at: Int,
}

// Whether a point is inside the beam's outline, or on it.
spec fn Beam.holds(self, x: Int, y: Int) -> Bool {
  @bottom <= y <= @top
    and (x - @x).abs() * (@top - @bottom) <= @mouth * (y - @bottom) + @spread * (@top - y)
}

// Whether the beam falls on the square millimeter that has its bottom left corner at the point.
spec fn Beam.falls_on(self, x: Int, y: Int) -> Bool {
  y < @top and @holds(x, y) and @holds(x + 1, y)
}

pub fn Beam.touches(self, rect: Rect) -> Bool {
  // It touches the rectangle exactly when it falls on some part of it. The part to look at is the
  // one that's lowest in the beam, and nearest to its middle.
  spec nearest_x = max(rect.left, min(@x, rect.right - 1))
  spec lowest_y = max(rect.bottom, @bottom)
  claim if result and rect.has_area() {
    rect.holds(nearest_x, lowest_y) and @falls_on(nearest_x, lowest_y)
  }

  claim if not result {
    every x: Int {
      every y: Int { not (rect.holds(x, y) and @falls_on(x, y)) }
    }
  }

  if rect.bottom >= @top or rect.top <= @bottom { return false }

  // The beam is widest at the lowest height that they share.
  depth = @top - max(rect.bottom, @bottom)
  reach = @mouth + (@spread - @mouth) * depth / (@top - @bottom)
  rect.left < @x + reach and @x - reach < rect.right
}

pub fn Lamp.shines(self, tick: Int) -> Color {
  claim (tick >= @out_at and result == color.black)
    or (tick < @out_at and (result == @color or result == @other_color))

  // It starts with its first color, and has the other in every second turn.
  claim if 0 <= tick < @out_at {
    result == if tick % (2 * turn) < turn { @color } else { @other_color else @color }
  }

  if tick >= @out_at { return color.black }
  if @other_color is some(other) and tick / turn % 2 == 1 { other } else { @color }
}
