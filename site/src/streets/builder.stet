// Lays out a street from left to right. Its methods take meters, and count x from the start of the
// block that's being built.
import random
import ../rules/color { Color }
import ../rules/dawn { second }
import ../rules/lamp { Beam, Fixture, Lamp }
import ../rules/rect { Rect, meter }
import ../rules/street { Kind, Street, Surface }

const storey = 3
const corner_width = 3 * meter

// A beam ends just inside the floor that it's aimed at.
const soak = 300

// A good runner covers this many millimeters a tick, counting her climbs.
const good_pace = 125

// No two lamps go out within this many ticks of each other.
pub const least_gap = 10

const words: List<Text> = [
  "HOTEL", "JAZZ", "RAMEN", "BOOKS", "OPEN", "DINER", "TAXI", "RADIO", "CAFE", "DISCO", "PAWN",
  "TACOS", "BINGO", "VINYL", "SUSHI", "PIZZA", "KINO", "TAROT", "BATHS", "CHIPS",
]

// An early lamp goes out at about the time that a good runner gets there, so it changes her way,
// and the earliest go out as she comes up to them. A late one stays on until daylight has taken
// over, so there's always something to stand on.
pub type Hours = earliest | early | late

pub type Builder {
  rng: random.Rng,
  origin: Int,
  // How many meters there are to build on in this block.
  pub readonly width: Int,
  next_word: Int,
  surfaces: List<Surface> = [],
  lamps: List<Lamp> = [],
  corners: List<Int> = [],
  fronts: List<Rect> = [],
}
  claim every surface in @surfaces { awaits_dawn(surface) }

  // Nothing spills out of its block, so nothing is ever built over a corner.
  claim @width >= 0
    and (every surface in @surfaces { surface.rect.right <= @origin + @width * meter })
  claim every x in @corners {
    x + corner_width / 2 <= @origin and is_safe_corner(@surfaces, @lamps, x)
  }

// Whether a corner is open to the sky, and has white paving that a street lamp lights until
// daybreak.
pub spec fn is_safe_corner(surfaces: [Surface], lamps: [Lamp], x: Int) -> Bool {
  (left, right) = (x - corner_width / 2, x + corner_width / 2)
  is_open = every it in surfaces {
    it.rect.top <= 0 or it.rect.right <= left or right <= it.rect.left
  }

  is_paved = any it in surfaces {
    it.paint == color.white and it.rect.left == left and it.rect.right == right and it.rect.top == 0
  }

  is_lit = any it in lamps {
    it.fixture == :street_lamp
      and it.beam.x == x
      and it.beam.bottom < 0 < it.beam.top
      and it.color == color.white
      and it.other_color is none
      and it.out_at > dawn.daybreak
  }

  is_open and is_paved and is_lit
}

// Floors are built between these heights, in meters.
const lowest_level = -3
const highest_level = 12

// Whether the surface starts the run in the night, and has a paint for daylight to show.
pub spec fn awaits_dawn(surface: Surface) -> Bool {
  surface.paint != color.black
    and surface.rect.has_area()
    and lowest_level * meter <= surface.rect.top <= highest_level * meter
}

// Whether a thing can be built across these meters of the block, and between these levels.
pub spec fn Builder.can_build(self, from: Int, to: Int, low: Int, high: Int, paint: Color) -> Bool {
  0 <= from < to <= @width and lowest_level <= low <= high <= highest_level and paint != color.black
}

// The first block is this wide, and the corner after it is where the runner starts.
pub fn Builder.new(seed: Int, first_width: Size) -> Builder {
  Builder {
    rng: random.new(seed),
    origin: -first_width * meter - corner_width / 2,
    width: first_width,
    next_word: seed,
  }
}

// Both ends are included.
pub fn Builder.pick(edit self, low: Int, high: Int) -> Int {
  claim low <= result <= high

  low + @rng.below(high - low + 1)
}

pub fn Builder.shuffle<T>(edit self, edit items: [T]) { @rng.shuffle(edit items) }

// Makes room for a block that's this many meters wide.
pub fn Builder.start_block(edit self, width: Size) {
  @origin += @width * meter
  @width = width
}

// Ends the block with a corner.
pub fn Builder.turn_corner(edit self) {
  @start_block(corner_width / meter)
  x = @origin + corner_width / 2
  @add(:paving, @slab(0, 3, 0, 600), color.white)
  @hang(
    :street_lamp,
    Beam { x, top: 4200, bottom: -soak, mouth: 200, spread: 1400 },
    color.white,
    :late,
  )
  @start_block(0)
  @corners.push(x)
}

pub fn Builder.paving(edit self, from: Int, to: Int, paint: Color, level: Int = 0) {
  proved require @can_build(from, to, level, level, paint)

  for x in from..to by 2 { @add(:paving, @slab(x, min(x + 2, to), level, 600), paint) }
}

pub fn Builder.platform(edit self, kind: Kind, from: Int, to: Int, level: Int, paint: Color) {
  proved require @can_build(from, to, level, level, paint)

  @add(kind, @slab(from, to, level, 500), paint)
}

// A wall is a meter thick, and has a panel for each storey.
pub fn Builder.wall(edit self, x: Int, from: Int, to: Int, paint: Color) {
  proved require @can_build(x, x + 1, from, to, paint) and (to - from) % storey == 0

  for level in from..to by storey { @add(:wall, @area(x, x + 1, level, level + storey), paint) }
}

pub fn Builder.shutter(edit self, x: Int, level: Int, paint: Color) {
  proved require @can_build(x, x + 1, level, level + storey, paint)

  @add(:shutter, @area(x, x + 1, level, level + storey), paint)
}

pub fn Builder.front(edit self, from: Int, to: Int, height: Int) {
  @fronts.push(@area(from, to, 0, height))
}

pub fn Builder.sign(
  edit self,
  x: Int,
  height: Int,
  spread: Int,
  light: Color,
  hours: Hours,
  other: Color? = none,
) {
  word = words[@next_word % words.size]
  @next_word += @pick(1, 3)
  @hang(:sign(word), @beam(x, height, 0, 1300, spread * meter), light, hours, other: other)
}

pub fn Builder.signal(edit self, x: Int, height: Int, spread: Int) {
  @hang(:signal, @beam(x, height, 0, 600, spread * meter), color.red, :late, other: color.green)
}

// A lantern hangs over the middle of the meter that starts at x.
pub fn Builder.lantern(
  edit self,
  x: Int,
  height: Int,
  spread: Int,
  light: Color,
  hours: Hours,
  down_to: Int = 0,
) {
  beam = @beam(x, height, down_to, 200, spread * meter + 400)
  @hang(:lantern, Beam { ..beam, x: beam.x + meter / 2 }, light, hours)
}

// Ends the street with a door at x.
pub fn Builder.finish(take self, x: Int) -> Street {
  claim go_out_one_by_one(result.lamps)
  claim every surface in result.surfaces { awaits_dawn(surface) }
  claim every corner in result.corners { is_safe_corner(result.surfaces, result.lamps, corner) }

  door = Rect { ..@area(x, x + 1, 0, 2), top: 2300 }
  Street {
    surfaces: @surfaces,
    lamps: one_by_one(@lamps),
    door,
    corners: @corners,
    fronts: @fronts,
  }
}

pub spec fn go_out_one_by_one(lamps: [Lamp]) -> Bool {
  every later in 0..lamps.size {
    every earlier in 0..later { lamps[earlier].out_at + second / 6 <= lamps[later].out_at }
  }
}

// Only ever keeps a lamp on for longer, so that a late one still lasts until daylight.
fn one_by_one(lamps: [Lamp]) -> List<Lamp> {
  claim result.size == lamps.size
  claim go_out_one_by_one(result)
  claim every lamp in lamps {
    any kept in result {
      kept.out_at >= lamp.out_at and kept == Lamp { ..lamp, out_at: kept.out_at }
    }
  }

  var spaced = List<Lamp>()
  for lamp in lamps.sorted_by(it => it.out_at) {
    earliest = if spaced.last() is some(previous) { previous.out_at + least_gap } else { 0 }
    spaced.push(Lamp { ..lamp, out_at: max(lamp.out_at, earliest) })
  }

  spaced
}

fn Builder.hang(
  edit self,
  take fixture: Fixture,
  beam: Beam,
  light: Color,
  hours: Hours,
  other: Color? = none,
) {
  out_at = match hours {
    :earliest => max(beam.x / good_pace + @pick(-4 * second, 0), 5 * second)
    :early => max(beam.x / good_pace + @pick(-3 * second, 9 * second), 5 * second)
    :late => dawn.passes(beam.bottom) + @pick(0, 2 * second)
  }

  @lamps.push(Lamp { fixture, beam, color: light, other_color: other, out_at })
}

fn Builder.beam(self, x: Int, top: Int, floor: Int, mouth: Int, spread: Int) -> Beam {
  Beam { x: @origin + x * meter, top: top * meter, bottom: floor * meter - soak, mouth, spread }
}

fn Builder.add(edit self, kind: Kind, rect: Rect, paint: Color) {
  proved require awaits_dawn(Surface { kind, rect, paint })
  proved require @origin <= rect.left and rect.right <= @origin + @width * meter

  @surfaces.push(Surface { kind, rect, paint })
}

fn Builder.slab(self, from: Int, to: Int, level: Int, thickness: Int) -> Rect {
  Rect { ..@area(from, to, level, level), bottom: level * meter - thickness }
}

fn Builder.area(self, left: Int, right: Int, bottom: Int, top: Int) -> Rect {
  Rect {
    left: @origin + left * meter,
    right: @origin + right * meter,
    bottom: bottom * meter,
    top: top * meter,
  }
}
