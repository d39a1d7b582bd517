// The blocks that a street is made of. Each has a way through by its late lamps and a way through
// in daylight. None has a closed room, since dawn would shut the runner in.
import ./builder { Builder, Hours }
import ../rules/color { Color, black, green, red, white, yellow }

// A block is designed in roles, and each street deals the three primaries out to them. `steady`
// shines all night, `fading` goes out early, and little or nothing shines in `dark`.
pub data Scheme { steady: Color, fading: Color, dark: Color }
  where steady != black and fading != black and dark != black

pub table Block | width: Int {
  market        | 24
  shop          | 20
  alley         | 16
  crossing      | 20
  subway        | 24
  footbridge    | 21
  fire_escape   | 22
  arcade        | 22
}

pub fn Block.build(self, edit it: Builder, scheme: Scheme) {
  it.start_block(@width)
  match self {
    :market => market(edit it, scheme)
    :shop => shop(edit it, scheme)
    :alley => alley(edit it, scheme)
    :crossing => crossing(edit it, scheme)
    :subway => subway(edit it, scheme)
    :footbridge => footbridge(edit it, scheme)
    :fire_escape => fire_escape(edit it, scheme)
    :arcade => arcade(edit it, scheme)
  }
}

// The pavement is quickest until its signs go out. After that, every other awning holds.
fn market(edit it: Builder, scheme: Scheme) {
  proved require it.width == Block.market.width

  it.front(0, 12, 9)
  it.front(12, 24, 10)
  hole = 6 + 8 * it.pick(0, 1)
  it.paving(0, hole, scheme.fading)
  it.paving(hole, hole + 2, scheme.dark)
  it.paving(hole + 2, 24, scheme.fading)
  for stall in 0..5 {
    level = if stall == 0 { 2 } else { it.pick(2, 3) }
    paint = if stall % 2 == 0 { scheme.steady } else { scheme.dark }
    it.platform(:awning, 1 + 4 * stall, 5 + 4 * stall, level, paint)
  }

  it.sign(4, 5, 6, scheme.fading, :early)
  it.sign(8, 7, 6, scheme.steady, :late)
  it.sign(16, 5, 7, scheme.fading, :early)
  it.sign(20, 7, 5, scheme.steady, :late)
  it.platform(:roof, 0, 10, 9, scheme.dark)
  it.platform(:roof, 13, 24, 10, scheme.fading)
}

// She can run straight through the black shutters, until dawn closes them and sends her over the
// roof. The skylight lets her out if it does so while she's inside.
fn shop(edit it: Builder, scheme: Scheme) {
  proved require it.width == Block.shop.width

  it.front(3, 17, 9)
  it.paving(0, 20, white)
  for x in [3, 16] {
    it.shutter(x, 0, scheme.dark)
    it.wall(x, 3, 9, scheme.steady)
  }

  counter = it.pick(9, 10)
  it.shutter(counter, 0, scheme.fading)
  it.lantern(counter, 5, 1, scheme.fading, :early)
  it.sign(6, 7, 6, scheme.steady, :late)
  it.sign(14, 7, 6, scheme.steady, :late)
  it.platform(:roof, 4, 13, 9, scheme.dark.plus(scheme.fading))
}

// Two walls make a chimney to jump up. The window in the far one is a short cut from when its
// lantern goes out until dawn gets to it.
fn alley(edit it: Builder, scheme: Scheme) {
  proved require it.width == Block.alley.width

  it.front(0, 5, 9)
  it.front(8, 16, 9)
  it.paving(0, 16, scheme.steady.plus(scheme.dark))
  it.wall(4, 3, 9, scheme.steady)
  it.wall(8, 0, 3, scheme.steady)
  it.shutter(8, 3, scheme.fading)
  it.wall(8, 6, 9, scheme.steady)
  it.sign(6, 11, 9, scheme.steady, :late)
  it.lantern(10, 7, 2, scheme.fading, :early, down_to: 3)
  it.platform(:ledge, 11, 15, 4, scheme.fading)
  it.platform(:roof, 9, 16, 9, scheme.dark)
}

// The traffic signal makes each half of the road solid in turn. The island reflects both colors.
fn crossing(edit it: Builder, scheme: Scheme) {
  proved require it.width == Block.crossing.width

  (near, far) = if it.pick(0, 1) == 0 { (red, green) } else { (green, red) }
  it.paving(0, 8, near)
  it.paving(8, 12, yellow)
  it.paving(12, 20, far)
  it.signal(10, 6, 10)
  it.platform(:ledge, 1, 5, 9, scheme.dark)
  it.platform(:ledge, 8, 12, 9, white)
  it.platform(:ledge, 15, 19, 9, scheme.fading)
}

// Here falling is the way on. The hatch opens when its lantern goes out, and until then she has to
// climb the wall.
fn subway(edit it: Builder, scheme: Scheme) {
  proved require it.width == Block.subway.width

  it.front(8, 19, 9)
  it.paving(0, 3, scheme.steady)
  it.wall(3, -3, 0, scheme.steady)
  it.platform(:plank, 4, 8, 0, scheme.fading)
  it.paving(8, 19, scheme.steady)
  it.wall(22, -3, 0, scheme.steady)
  it.paving(23, 24, scheme.steady)
  it.wall(8, 0, 6, scheme.steady)
  it.platform(:roof, 9, 19, 9, scheme.fading)
  it.sign(6, 7, 6, scheme.steady, :late)
  it.sign(17, 6, 7, scheme.steady, :late)
  it.lantern(5, 4, 1, scheme.fading, :earliest)

  it.paving(3, 23, scheme.dark, level: -3)
  for x in [6, 12, 18] { it.lantern(x, -1, 3, scheme.dark, :late, down_to: -3) }
}

// Each plank has a lantern of its own, and every other one goes out early.
fn footbridge(edit it: Builder, scheme: Scheme) {
  proved require it.width == Block.footbridge.width

  lights = [scheme.fading, scheme.steady, scheme.dark]
  peak = it.pick(1, 2)
  for i, level in [0, 0, 1, peak, 1, 0, 0] {
    light = lights[i % 3]
    it.platform(:plank, 3 * i, 3 * i + 3, level, light.plus(lights[it.pick(0, 2)]))
    hours: Hours = if i % 2 == 0 { :early } else { :late }
    it.lantern(3 * i + 1, level + 5, 1, light, hours, down_to: level)
  }

  it.platform(:ledge, 2, 7, 9, scheme.steady)
  it.platform(:ledge, 12, 18, 10, scheme.dark)
}

// The pavement is unlit, so she climbs to a window. It's the first that dawn closes.
fn fire_escape(edit it: Builder, scheme: Scheme) {
  proved require it.width == Block.fire_escape.width

  both = scheme.steady.plus(scheme.fading)
  it.front(0, 17, 12)
  it.paving(0, 16, scheme.dark)
  it.paving(16, 22, scheme.steady)
  it.platform(:ledge, 1, 5, 2, scheme.steady)
  it.platform(:ledge, 3, 7, 6, scheme.fading)
  it.platform(:ledge, 7, 11, 4, both)
  it.platform(:ledge, 13, 16, 6, scheme.steady)
  it.wall(16, 0, 6, white)
  it.shutter(16, 6, scheme.dark)
  it.wall(16, 9, 12, scheme.steady)
  it.sign(4, 9, 5, scheme.fading, :early)
  it.sign(7, 8, 7, scheme.steady, :late)
  it.sign(14, 10, 8, scheme.steady, :late)
}

// The signs change color together, so one gate is always open and the other shut.
fn arcade(edit it: Builder, scheme: Scheme) {
  proved require it.width == Block.arcade.width

  it.front(4, 18, 9)
  it.paving(0, 22, white)
  for (x, paint) in [(4, scheme.steady), (17, scheme.fading)] {
    it.shutter(x, 0, paint)
    it.wall(x, 3, 9, white)
  }

  for x in [7, 15] { it.sign(x, 7, 7, scheme.steady, :late, other: scheme.fading) }
  it.platform(:awning, 9, 13, 3, scheme.steady)
  it.platform(:roof, 5, 14, 9, scheme.dark)
}
