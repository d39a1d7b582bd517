// The blocks that a street is made of. Each has a way through by its late lamps and a way through
// in daylight. None has a closed room, since dawn would shut the runner in.
import ./builder { Builder }
import ../rules/color { Color, white }

// A block is designed in roles, and each street deals the three primaries out to them. `steady`
// shines all night, `fading` goes out early, and little or nothing shines in `dark`.
pub data Scheme { steady: Color, fading: Color, dark: Color }

pub table Block | width: Int {
  market        | 24
  shop          | 20
}

pub fn Block.build(self, edit it: Builder, scheme: Scheme) {
  match self {
    :market => market(edit it, scheme)
    :shop => shop(edit it, scheme)
  }
}

// The pavement is quickest until its signs go out. After that, every other awning holds.
fn market(edit it: Builder, scheme: Scheme) {
  it.front(0, 12, 9)
  it.front(12, 24, 10)
  hole = 6 + 8 * it.pick(0, 1)
  it.paving(0, hole, scheme.fading)
  it.paving(hole, hole + 2, scheme.dark)
  it.paving(hole + 2, 24, scheme.fading)
  for stall in 0..5 {
    level = if stall == 0 { 2 } else { it.pick(2, 3) }
    paint = if stall % 2 == 0 { scheme.steady } else { scheme.dark }
    it.platform(:awning, 1 + 4 * stall, 5 + 4 * stall, level, paint)
  }

  it.sign(4, 5, 6, scheme.fading, :early)
  it.sign(8, 7, 6, scheme.steady, :late)
  it.sign(16, 5, 7, scheme.fading, :early)
  it.sign(20, 7, 5, scheme.steady, :late)
  it.platform(:roof, 0, 10, 9, scheme.dark)
  it.platform(:roof, 13, 24, 10, scheme.fading)
}

// She can run straight through the black shutters, until dawn closes them and sends her over the
// roof. The skylight lets her out if it does so while she's inside.
fn shop(edit it: Builder, scheme: Scheme) {
  it.front(3, 17, 9)
  it.paving(0, 20, white)
  for x in [3, 16] {
    it.shutter(x, 0, scheme.dark)
    it.wall(x, 3, 9, scheme.steady)
  }

  counter = it.pick(9, 10)
  it.shutter(counter, 0, scheme.fading)
  it.lantern(counter, 5, 1, scheme.fading, :early)
  it.sign(6, 7, 6, scheme.steady, :late)
  it.sign(14, 7, 6, scheme.steady, :late)
  it.platform(:roof, 4, 13, 9, scheme.dark.plus(scheme.fading))
}
