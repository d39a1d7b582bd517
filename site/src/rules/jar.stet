// The jar that she borrows a lamp's light in.
import ./color { Color }
import ./lamp { Lamp }
import ./loan { Loan, Throw }
import ./runner { Runner }
import ./street { Street }

// It keeps all of a run's loans, oldest first. While it's full, it holds the light of the last.
pub type Jar { pub readonly loans: List<Loan> = [], pub readonly is_full: Bool = false }
  claim if @is_full { @loans.last() is some(held) and held.throw is none }

pub fn Jar.new() -> Jar { Jar {} }

pub fn Jar.light(self) -> Color? {
  claim result == if @is_full { @loans.last()?.color() } else { none }

  if @is_full { @loans[@loans.size - 1].color() } else { none }
}

pub fn Jar.can_take(self, lamp: Lamp, runner: Runner, tick: Int) -> Bool {
  claim result
    == (lamp.fixture != :street_lamp
      and lamp.beam.touches(runner.body)
      and lamp.shines(tick) != color.black
      and (every loan in @loans { not loan.holds(lamp, tick) }))

  lamp.beam.touches(runner.body)
    and lamp.fixture != :street_lamp
    and lamp.shines(tick) != color.black
    and not @loans.any(loan => loan.holds(lamp, tick))
}

// The lamp that a press would borrow from.
pub fn Jar.marked_lamp(self, street: Street, runner: Runner, tick: Int) -> Lamp? {
  claim (result is none)
    == (@is_full or (every lamp in street.lamps { not @can_take(lamp, runner, tick) }))
  claim if result is some(marked) { street.lamps.has(marked) and @can_take(marked, runner, tick) }

  // It's the nearest along the street, and of two that are as near, the one further right.
  claim if result is some(marked) {
    every lamp in street.lamps {
      (gap, other_gap) = ((marked.beam.x - runner.x()).abs(), (lamp.beam.x - runner.x()).abs())
      if @can_take(lamp, runner, tick) {
        gap < other_gap or (gap == other_gap and marked.beam.x >= lamp.beam.x)
      }
    }
  }

  if @is_full { return none }
  street.lamps
    .filter(lamp => @can_take(lamp, runner, tick))
    .min_by(lamp => ((lamp.beam.x - runner.x()).abs(), -lamp.beam.x))
}

// All that a press at this tick can do to the loans. Nothing is ever taken back, and a light that
// has been thrown keeps that one throw.
pub spec fn is_one_press(before: [Loan], after: [Loan], street: Street, tick: Int) -> Bool {
  before.size <= after.size <= before.size + 1
    and (every i, now in after {
      if i < before.size {
        was = before[i]
        now.lamp == was.lamp
          and now.taken_at == was.taken_at
          and (now.throw == was.throw or (was.throw is none and now.throw?.at == tick))
      } else {
        street.lamps.has(now.lamp)
          and now.lamp.shines(tick) != color.black
          and now.taken_at == tick
          and now.throw is none
      }
    })
}

// Borrows or throws, by how things stood in the tick that the player saw.
pub fn Jar.press(edit self, street: Street, runner: Runner, tick: Int) {
  claim is_one_press(old @loans, @loans, street, tick)

  // A full jar is emptied, and its own light is the one that's thrown.
  spec last = old @loans.size - 1
  claim if old @is_full {
    throw = Throw { at: tick, x: runner.x(), y: runner.body.bottom, goes_left: runner.faces_left }
    not @is_full and @loans == (old @loans)[..last] + [Loan { ..(old @loans)[last], throw }]
  }

  // An empty one fills at once with what the marked lamp shows, and otherwise nothing happens.
  claim if (old self).marked_lamp(street, runner, tick) is some(lamp) {
    @light() == lamp.shines(tick) and @loans == old @loans + [Loan { lamp, taken_at: tick }]
  } else {
    old @is_full or self == old self
  }

  if @is_full {
    @loans[@loans.size - 1].throw = Throw {
      at: tick,
      x: runner.x(),
      y: runner.body.bottom,
      goes_left: runner.faces_left,
    }

    @is_full = false
  } else if @marked_lamp(street, runner, tick) is some(lamp) {
    @loans.push(Loan { lamp, taken_at: tick })
    @is_full = true
  }
}

pub fn Jar.spill(edit self) { @is_full = false }

// This is for claims, which can't call a function that edits.
pub fn Jar.after_press(take self, street: Street, runner: Runner, tick: Int) -> Jar {
  @press(street, runner, tick)
  self
}
