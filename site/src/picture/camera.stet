import browser
import ./ink { Pen }
import ../rules/rect { Rect }

// The whole height of the street is always in sight, and at least this much of its length.
const lowest = -4600.0
const highest = 14_400.0
const least_width = 17_000.0

// `scale` is in pixels to a millimeter.
pub data Camera { view: Rect, scale: F64 }

// The runner stands left of the middle, so that the player can see what's coming.
pub fn Camera.on(x: Int, width: Int, height: Int) -> Camera {
  scale = min(F64(height) / (highest - lowest), F64(width) / least_width)
  across = whole(F64(width) / scale)
  down = whole(F64(height) / scale)

  // On a tall screen, most of the spare room goes below the street, where the thumbs are.
  bottom = whole(lowest - (F64(down) - (highest - lowest)) * 0.6)
  left = x - across * 3 / 8
  Camera { view: Rect { left, right: left + across, bottom, top: bottom + down }, scale }
}

fn whole(length: F64) -> Int { length.round().to_int_clamped(-10_000_000, 10_000_000) }

pub fn Camera.aim(self, pen: Pen) {
  pen.set_transform(@scale, 0, 0, -@scale, F64(-@view.left) * @scale, F64(@view.top) * @scale)
}

pub fn Camera.sees(self, left: Int, right: Int) -> Bool {
  left < @view.right and @view.left < right
}

expect Camera.on(0, 1600, 950).view
  == Rect { left: -12_000, right: 20_000, bottom: -4600, top: 14_400 }

expect Camera.on(0, 340, 780).view
  == Rect { left: -6375, right: 10_625, bottom: -16_600, top: 22_400 }
