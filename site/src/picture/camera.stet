import browser
import ./ink { Pen }
import ../rules/rect { Rect }
import ../rules/runner { top_speed }
import ../rules/street { Street }
import ../streets/promises { is_well_built }

// These heights are in sight unless she climbs out of them, and at least this much of the length.
const lowest = -4600.0
const highest = 14_400.0
const least_width = 20_000.0

// The focus trails her by about a meter at top speed, so this leaves over 12 m in front of her.
const least_ahead = 13_500

// `scale` is in pixels to a millimeter.
pub data Camera { view: Rect, scale: F64 }

// Where the camera is looking. It trails the runner, so that it glides back after a fall.
pub data Focus { x: Int = 0, lift: Size = 0 }

// The picture has only sky and scenery above this, which leaves room for the clock and the hints.
// It's a height in the street until the camera rises, and stays at the same place on the screen.
pub const ceiling = 12_000

pub proof fn surfaces_stay_under_the_ceiling(street: Street, focus: Focus) {
  require is_well_built(street)
  claim every surface in street.surfaces { surface.rect.top - focus.lift <= ceiling }
}

// Moves the focus on by one tick.
pub fn Focus.follow(edit self, body: Rect) {
  claim body.top - @lift <= ceiling

  @x += ((body.left + body.right) / 2 - @x) / 8

  // It rises with her at once, and glides back down.
  needed = max(body.top - ceiling, 0)
  @lift = if needed > @lift { needed } else { @lift + (needed - @lift) / 6 }
}

// The runner stands left of the middle, so that the player can see what's coming.
pub fn Camera.on(focus: Focus, width: Int, height: Int) -> Camera {
  scale = min(F64(height) / (highest - lowest), F64(width) / least_width)
  across = whole(F64(width) / scale)
  down = whole(F64(height) / scale)

  // On a tall screen, most of the spare room goes below the street, where the thumbs are.
  bottom = focus.lift + whole(lowest - (F64(down) - (highest - lowest)) * 0.6)
  left = focus.x - min(across * 3 / 8, across - least_ahead)
  Camera { view: Rect { left, right: left + across, bottom, top: bottom + down }, scale }
}

fn whole(length: F64) -> Int { length.round().to_int_clamped(-10_000_000, 10_000_000) }

pub fn Camera.aim(self, pen: Pen) {
  pen.set_transform(@scale, 0, 0, -@scale, F64(-@view.left) * @scale, F64(@view.top) * @scale)
}

pub fn Camera.sees(self, left: Int, right: Int) -> Bool {
  left < @view.right and @view.left < right
}

expect Camera.on(Focus {}, 1600, 950).view
  == Rect { left: -12_000, right: 20_000, bottom: -4600, top: 14_400 }

expect Camera.on(Focus {}, 340, 680).view
  == Rect { left: -6500, right: 13_500, bottom: -17_200, top: 22_800 }

test "on any screen, she sees 12 m ahead as she runs right at top speed" (width: u8, height: u8) {
  var body = Rect { left: -300, right: 300, bottom: 0, top: 1400 }, focus = Focus {}
  for _ in 0..120 {
    body = body.moved(:right, top_speed)
    focus.follow(body)
    view = Camera.on(focus, 240 + 10 * Int(width), 240 + 10 * Int(height)).view
    expect view.right >= body.right + 12_000 and view.left <= body.left - 6000
  }
}

test "the camera rises to keep her in sight above the tallest wall" {
  body = Rect { left: 9000, right: 9600, bottom: 15_000, top: 16_400 }
  var focus = Focus {}
  for _ in 0..10 { focus.follow(body) }
  expect Camera.on(focus, 1600, 950).view.top > body.top
}
